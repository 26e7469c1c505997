# Reviews

## 2027-01-08, of 6b6abc0

I tried the built site in Chromium. There are three bugs, and each takes one far-off x, such as a
mistyped year. Ignoring that row avoids them, but nothing on the page says that it's needed.

Below, v(i) is the valley of the ticket "Ignore a stray row", for i = 0 to 40: 50 − 2i below 20 and
i − 10 from there on, plus the remainder of 7i² divided by 11, less 4. So it starts 46, 51, 48, and
stays between 8 and 51. The right answers are from a separate least-squares fit in 150 digits.

### Bugs, worst first

**1. The formula isn't the fitted line.**

- Input: paste x = 1980 + i and y = v(i), with 19900 in place of 1990. Choose Cubic, with no knot.
- Right: the formula gives the line that's drawn and scored, which is 54.38 at 1980. The download
  has that, and the fitting error is 4.021. SPEC.md asks for that line's formula.
- Seen: Math shows and copies `y = 100 − 3.18(x − 1980) + 0.0676304(x − 1980)² − …`. It's about 45
  too high in every real year, which is more than the ys' whole range, and there's no warning.
- The other three forms go wrong too. Paste the row `0, 30` and then x = 1700000000 + 60i and
  y = v(i), as for readings a minute apart with one timestamp missing, and choose Cubic. At
  1700000000 the line is 54.52. Python's `trend` returns 1054.0, and is about 1,000 too high at the
  other timestamps. The spreadsheet and R forms have the same coefficients.

**2. The table shows 0 for every fitted value and fitting error.**

- Input: the years of bug 1, with Quadratic and no knot. Show the table.
- Right: row 2 (1981, 51) has a fitted value of 36.54 and a fitting error of 14.46, as the download
  says. The page's own fitting error is 9.33.
- Seen: all 41 rows have Fitted 0 and Fitting error 0, and all but the mistyped one have Withheld
  error 0. Row 2 reads `2, 1981, 51, 0, 0, 1, 0`, though 51 − 0 isn't 0. This is the table that she
  opens to look for a stray row.
- Straight pieces show it too. With x = i, y = v(i), the row `9999, 30` and a knot at 20, row 1 has
  y 46, Fitted 50 and Fitting error 0. The last two should be 47.72 and −1.72.

**3. The line isn't the least-squares fit when one x is far to the left.** This needs more extreme
data than the other two.

- Input: the row `0, 30`, and then x = 1700000000 + i and y = v(i), as for readings a second apart
  with one timestamp missing. Choose Cubic, with no knot.
- Right: a fitting error of 4.011, and a fitted value of 54.52 at 1700000000. The page gives just
  those if the stray x is as far to the right, at 3400000000. Or it could refuse the numbers as too
  extreme to fit.
- Seen: a fitting error of 9.187, and a fitted value of 46.00 in the download, with no warning.

### For the owner to decide

These follow from the rules in README.md, but could hurt a user.

- **Should the lower plots and a knot's steps leave out an ignored x?** With x = i, y = v(i), a knot
  at 20 and the row `9999, 30` ignored, the figures are right. But all three plots are a sliver a few
  pixels wide, and an arrow key tries to move the knot to 120 and is refused. So she still has to
  delete the line to drag a knot. The ticket only says that the main chart's axes don't move.
- **Should a ticked row stay put in a sorted table?** On the ticket's data, sort by Fitting error with
  the largest first, and click row 23's box twice, to tick and untick it. Rows 23 and 6 end up
  ignored, since row 23 has gone to the end and another is under the pointer.
- **Should the page say when it takes errors for rounding?** With x = i, y = i + v(i) / 10, a knot at
  20 and the missing-value row `9999999999, 9999999999`, both totals read 0 and the knot is "Not
  earned". The rows don't lie on a line, and the bend is real.
- **Should one row be able to settle a verdict?** With x = i, y = v(i), the row `9999, 30`, Cubic and a
  knot at 20, the card says "Useful" for cutting the withheld error from 54,170,000 to 53,830,000.
  Nearly all of both is that row's. Further out, rounding picks between "Useful" and "Too close to
  call": with x = 1700000000 + 10i, the row `3400000000, 30`, Quadratic and a knot at 1700000200, the
  page says the second, and the rule worked exactly says the first.

### What I tried that held

- 780 random steps: ticks, drags, typed positions, shapes, joints, Undo, Redo, Reshuffle, tests
  against luck, pastes and reloads, on tied, unsorted and timestamp xs. After each, the download, the
  withheld errors, the verdicts and the Python formula, run in Python, agreed with the separate fit.
  No fold moved when it shouldn't have. I didn't work out the luck counts separately.
- Twenty odd pastes, such as NaN, hex, mixed decimal marks, dates, markup and the same table twice.
  Also an ignored y of 1e12 or 1e30, Ctrl+Z from a checkbox and behind the dialog, and getting pasted
  data and its ticks back after an example and a reload.
- 25,000 rows in 2.95 MB, which were ticked, sorted and reloaded with nothing lost, and 2.9 MB of
  tabs, digits or quotes. A key in the dialog takes 0.6 s on 25,000 short rows. One took 20 s on the
  2.95 MB, whose numbers had 55 decimals.
