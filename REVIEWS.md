# Reviews

Bugs 1 to 5 below have since been mended, and README.md gives the ten questions as limits.

## 2027-01-08, of 6b6abc0

I tried the built site in Chromium. There are three bugs, and each takes one far-off x, such as a
mistyped year. Ignoring that row avoids them, but nothing on the page says that it's needed.

Below, v(i) is the valley of the ticket "Ignore a stray row", for i = 0 to 40: 50 − 2i below 20 and
i − 10 from there on, plus the remainder of 7i² divided by 11, less 4. So it starts 46, 51, 48, and
stays between 8 and 51. The right answers are from a separate least-squares fit in 150 digits.

### Bugs, worst first

**1. The formula isn't the fitted line.**

- Input: paste x = 1980 + i and y = v(i), with 19900 in place of 1990. Choose Cubic, with no knot.
- Right: the formula gives the line that's drawn and scored, which is 54.38 at 1980. The download
  has that, and the fitting error is 4.021. SPEC.md asks for that line's formula.
- Seen: Math shows and copies `y = 100 − 3.18(x − 1980) + 0.0676304(x − 1980)² − …`. It's about 45
  too high in every real year, which is more than the ys' whole range, and there's no warning.
- The other three forms go wrong too. Paste the row `0, 30` and then x = 1700000000 + 60i and
  y = v(i), as for readings a minute apart with one timestamp missing, and choose Cubic. At
  1700000000 the line is 54.52. Python's `trend` returns 1054.0, and is about 1,000 too high at the
  other timestamps. The spreadsheet and R forms have the same coefficients.

**2. The table shows 0 for every fitted value and fitting error.**

- Input: the years of bug 1, with Quadratic and no knot. Show the table.
- Right: row 2 (1981, 51) has a fitted value of 36.54 and a fitting error of 14.46, as the download
  says. The page's own fitting error is 9.33.
- Seen: all 41 rows have Fitted 0 and Fitting error 0, and all but the mistyped one have Withheld
  error 0. Row 2 reads `2, 1981, 51, 0, 0, 1, 0`, though 51 − 0 isn't 0. This is the table that she
  opens to look for a stray row.
- Straight pieces show it too. With x = i, y = v(i), the row `9999, 30` and a knot at 20, row 1 has
  y 46, Fitted 50 and Fitting error 0. The last two should be 47.72 and −1.72.

**3. The line isn't the least-squares fit when one x is far to the left.** This needs more extreme
data than the other two.

- Input: the row `0, 30`, and then x = 1700000000 + i and y = v(i), as for readings a second apart
  with one timestamp missing. Choose Cubic, with no knot.
- Right: a fitting error of 4.011, and a fitted value of 54.52 at 1700000000. The page gives just
  those if the stray x is as far to the right, at 3400000000. Or it could refuse the numbers as too
  extreme to fit.
- Seen: a fitting error of 9.187, and a fitted value of 46.00 in the download, with no warning.

### For the owner to decide

These follow from the rules in README.md, but could hurt a user.

- **Should the lower plots and a knot's steps leave out an ignored x?** With x = i, y = v(i), a knot
  at 20 and the row `9999, 30` ignored, the figures are right. But all three plots are a sliver a few
  pixels wide, and an arrow key tries to move the knot to 120 and is refused. So she still has to
  delete the line to drag a knot. The ticket only says that the main chart's axes don't move.
- **Should a ticked row stay put in a sorted table?** On the ticket's data, sort by Fitting error with
  the largest first, and click row 23's box twice, to tick and untick it. Rows 23 and 6 end up
  ignored, since row 23 has gone to the end and another is under the pointer.
- **Should the page say when it takes errors for rounding?** With x = i, y = i + v(i) / 10, a knot at
  20 and the missing-value row `9999999999, 9999999999`, both totals read 0 and the knot is "Not
  earned". The rows don't lie on a line, and the bend is real.
- **Should one row be able to settle a verdict?** With x = i, y = v(i), the row `9999, 30`, Cubic and a
  knot at 20, the card says "Useful" for cutting the withheld error from 54,170,000 to 53,830,000.
  Nearly all of both is that row's. Further out, rounding picks between "Useful" and "Too close to
  call": with x = 1700000000 + 10i, the row `3400000000, 30`, Quadratic and a knot at 1700000200, the
  page says the second, and the rule worked exactly says the first.

### What I tried that held

- 780 random steps: ticks, drags, typed positions, shapes, joints, Undo, Redo, Reshuffle, tests
  against luck, pastes and reloads, on tied, unsorted and timestamp xs. After each, the download, the
  withheld errors, the verdicts and the Python formula, run in Python, agreed with the separate fit.
  No fold moved when it shouldn't have. I didn't work out the luck counts separately.
- Twenty odd pastes, such as NaN, hex, mixed decimal marks, dates, markup and the same table twice.
  Also an ignored y of 1e12 or 1e30, Ctrl+Z from a checkbox and behind the dialog, and getting pasted
  data and its ticks back after an example and a reload.
- 25,000 rows in 2.95 MB, which were ticked, sorted and reloaded with nothing lost, and 2.9 MB of
  tabs, digits or quotes. A key in the dialog takes 0.6 s on 25,000 short rows. One took 20 s on the
  2.95 MB, whose numbers had 55 decimals.

## 2027-01-08, second review, of 9881911

I tried the built site in Chromium, where the first review didn't. There are two more bugs, and
neither needs a far-off x. v(i) is the same valley as above. The code hasn't changed since that
review, so its three bugs are still open.

### Bugs, worst first

**4. On a steep trend, the Math formula loses a bend that the page calls useful.**

- Input: paste x = 3600i and y = 3600i + v(i) / 100, as for a clock that's read every hour and drifts
  one way and then the other. So it starts `0, 0.46` and `3600, 3600.51`. Keep Straight, and put a
  knot at 72000. It's "Useful" by 63.4%, and luck does as well in 0 of 99.
- Right: a formula with that bend, since SPEC.md asks for the fitted line's. The spreadsheet and
  Python forms have it: 0.5147 + 0.999994539x, and then 72000.1216 + 1.000002748(x − 72000).
- Seen: Math shows and copies `y = 1x for x < 72000` and `y = 72000 + 1(x − 72000) for x ≥ 72000`.
  Both are y = x. That misses the rows by 0.294, where the page's fitting error is 0.03251, and the
  line with no knot at all has 0.09334. The card says "The slope here is 1." of this sharp knot.
  Neither the page nor README.md says that Math is rounded.

**5. A first row of numbers is taken for the axes' names, and is lost with no warning.**

- Input: `,05;,91`, `,10;,82`, `,15;,77`, `,20;,64`, `,25;,60` and `,30;,52`, one to a line. These are
  decimal commas with no zero in front. Tabs in place of the semicolons do the same.
- Right: 6 rows, with x from 0.05 to 0.3 and a slope of −1.5657. The page gives that if a line of
  names comes first, and it keeps a first row of `.05` and `.91`. README.md says that each good line
  gives one row, and that any other is reported.
- Seen: "5 rows: ,05 from 0.1 to 0.3, ,91 from 0.52 to 0.82", and no line is reported, even after
  picking Comma. The download has five rows, and the slope is −1.54.
- A first row of `–5` and `–3`, with en dashes, or of `(5)` and `(3)`, also becomes the names. Those
  should be read or reported.

Bug 2 doesn't need a far-off x either. With x = 1980 + i, y = 100 × 1.5ⁱ rounded, Cubic and knots at
1990, 2000 and 2010, the first ten rows have Fitted 0 and Fitting error 0. The download has 7,257 and
−7,157 for the first.

### For the owner to decide

These break no rule that's written down, but could hurt a user.

- **Should one line be able to turn the decimal mark?** Paste x = i and y = v(i) + 0.125 with tabs, and
  `34,1` typed as the tenth y. Comma now reads one more line, so the other 40 ys are 1,000 times too
  large. The summary says "y from 34.1 to 51,125", and that commas are decimal marks. Nothing warns
  that the points were taken for thousands.
- **Should the page point out repeated rows?** A withheld row's copy is still fitted, so noise earns
  knots. I drew 40 series of 30 rows with no bend, and put a knot at the map's best place. It was
  "Useful" in 5, in 26 with each table pasted twice, and in 38 with four copies. The test against luck
  cut those to 3, 1 and 0.
- **Should the map look where the rows are?** Take doses of x = 0.001 × 10^(0.15i), to three digits, and
  y = v(i). The map offers a knot at 5, which is "Too close to call" at 4.5%, and then says "No better
  place found". Typing 0.1 gives "Useful", by 42.9%. Half of the rows are below 1.
- **Should small steps push replaced data out of Undo?** It keeps 200 steps, which README.md doesn't
  say, and each arrow key is one. After a second paste and 205 of those, the first data is gone.
- **Should an older tab replace newer pasted data?** Paste in one tab, paste other data in a second,
  and close the second. Any change in the first, even an Undo, then replaces the newer data for good.
  README.md says both that the latest change wins and that "the latest pasted data" is kept.
- **Should a knot's field take a number as the chart writes it?** With x = 1000i, typing `20,500` and
  Enter leaves the knot where it was. So does `20500,5`, though `20,500.5` moves it.

### What I tried that held

- The test against luck, on 60 drawn studies, against a separate version of its ticket's steps that
  shared only the coins and the folds. Every count, streak and level was the same. They had all three
  shapes, both joints, a second knot, two splits, an ignored row, and tied, unsorted and timestamp
  xs. The map's Move button never raised the withheld error.
- Two tabs that tested, changed and reloaded at the same time each kept their own work. When the
  browser's storage is full, the page says that it couldn't save.
- Dropped files: with a byte order mark, in Latin-1 and UTF-16, empty, a folder, the same one twice,
  and the page's own download. Eight odd pairs of names came through "Edit the current data".
- Taps and a two-finger drag at a phone's size, double clicks, sorting negative numbers, ticking by
  the space bar, and timestamps in nanoseconds. Those in milliseconds fit well, but the table cuts
  them short, as "1,700,000,00…".
