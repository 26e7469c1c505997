# Trend Line With Knots

A web page for finding out whether a trend really changed direction. You drag the knots of a
flexible line through your data, and rows that were withheld from the fit say whether each bend is
earned. It has no server. It's written in Stet, whose pages are experimental.

    stet run --watch       # serves the page
    stet test --scripts    # runs the tests, which need Chromium
    stet prove             # proves the claims
    stet release           # writes the site to site/dist

## Using it

- **Paste** two columns anywhere on the page, drop a CSV file on it, or pick an example. If that
  replaces text in the dialog, **Bring back earlier text** returns it.
- Check the dialog's summary, and pick the **Decimal mark** if it has guessed wrong.
- **Click** the chart to add a knot, and **drag** it. Escape cancels a drag. The arrow keys and
  Delete work on a knot too, and Ctrl+Z undoes any change.
- Make the pieces straight, quadratic or cubic, and each knot **sharp or smooth**.
- Under the chart are the leftover errors, and a map of where the selected knot would help.
- Each knot's card has its verdict. **Show fold** shows one of the fits behind it, and
  **Reshuffle** tries another split.
- **Test against luck** says how often a hunt through noise does as well as that knot.
- Tick **Ignore** in the table of rows to see the line and the verdicts without a stray row.
- Copy the **formula** as math, for a spreadsheet, or in Python or R, or download the fitted rows.

## The rules, and what's proved

A *study* is a line that's been fitted and scored on the rows that aren't ignored, so those are the
rows that the rules are about. A *workspace* holds one study, with its data, its split and any drag.
A test against luck is kept apart from both, and may then lower a verdict.

| Rule | Proved | Only tested |
|-|-|-|
| Every row is withheld exactly once in a round. | Each row is in one of five folds and gets one error, from the line fitted to the other four. The withheld error is the root mean square of all those errors. The ys have no effect on the split. | The folds are even and spread along the line, and rows that share an x are dealt at random. |
| The split stays fixed during a drag. | A workspace's rows and folds never change, and a new workspace has no drag. A drag moves its knot and no other. Grabbing, moving, dropping or putting back a knot never makes a workspace. Only the code for opening the page, new data, Reshuffle, Undo, Redo and Ignore does. | Each button and pointer event runs the right code, and nothing swaps in a workspace that was made earlier. |
| A knot is useful only if it lowers the withheld error. | "With it" is this study's withheld error, and "Without it" is the one on the same split with just that knot gone. "Useful" and "Too close to call" both mean that the first is strictly lower. "It raises" means that it's higher. "It doesn't change" means that they differ by no more than rounding, or that the rows were found to lie on the line without the knot. In that last case it's "Not earned" and helps no fold, whatever the two errors are. A fold counts as helped only if its own error is lower. | Telling "Useful" from "Too close to call", how much counts as rounding, finding that the rows lie on a line, and that real bends and helped folds get their credit. |
| Pieces with too few points are refused. | In a study, each piece has at least 2, 3 or 4 different xs, as it's straight, quadratic or cubic, whichever fold is withheld. When a fit is refused for too few points, the piece that it names is really short. A refused change to the knots or the shape leaves the workspace as it was. | Pieces that have enough points are accepted. A refused tick or paste leaves the work as it was. |
| Each row is in exactly one piece. | A study's knots run strictly from left to right, and each row is in one piece. Its line, and each fold's, changes pieces at those knots, and predicts a row by the piece that it's in. | The pieces meet, are smooth where they should be, and have the least squared error. |
| A count comes from all 99 series, made for the present study. | A result has one gain from each of 99 series, all made for the same rows, split, shape, joint and other knots. A knot has a count just when it has a result for the present ones, and the count takes in all 99 gains. | How the series are made: that they differ, follow the line without the knot and have the right noise and streak. The places that are tried, each series' best gain, and the map's level. Also that the page asks about the study that it shows, stops a test, and throws an outdated result away for good. |
| The test can only turn "Useful" into "Too close to call". | It does that just at a count of 5 or more, and changes no other verdict and no figure. Starting, running and dropping a test never make a workspace, refit the study or record a step to undo. | The card and all three plots show that verdict. |
| An ignored row's y has no effect. | A workspace's study has just the rows that aren't ignored, in order, each with the fold that it got when all were dealt. Changing an ignored y leaves those rows the same, and an accepted study's lines, errors and verdicts too. | That the map, the dashed line, the test against luck and the formula are made from that study alone, and are brought up to date after a tick. |
| Ignoring a row changes no fold, knot or shape. | After an accepted tick or untick, the data, folds, knots and shape are the same. That row is ignored or not as was asked, and no other row's tick changes. | That a checkbox asks about its own row, and is accepted when the other rows can be fitted. Also the table, the download, the hollow dots, and undoing, saving and clearing ticks. |

**Where the proofs stop.** They say which rows and knots each line was fitted to, and nothing of the
arithmetic that fits it. They're about the study's own numbers, and not how the page shows them. So
the cards, the charts, the table, the download and the formula are only tested, and so is showing an
error as 0 when it counts as rounding. The proofs don't rule out a panic or a hang, and those about
drags and running tests assume that pages run as Stet's experimental model says.

**Checked at run time.** Indexes and `require` lines are guarded where they aren't proved. Undo, Redo
and Escape fit an earlier line again, and would panic if it were now refused. Each fit estimates its own
rounding, and each formula's numbers are tried at every row before it's shown.

**The rest is only tested.**

- The least-squares fit is compared with a separate textbook version, and page tests read the charts
  and figures back and compare them with that too. On drawn clumps of xs and far-off strays, it's
  compared with the true line, which is worked out in whole numbers of any size.
- All four forms of the formula are worked out from their text by a small calculator, and compared
  with the fitted line, on those clumps and strays too. No test runs them in a real spreadsheet,
  Python or R.
- The table is read back and compared with the download, and the cards' slopes with known turns.
- test/spreadsheet_paste.mjs pastes text with a picture, as a spreadsheet copies it, into the built
  site in Chromium. test/luck_at_the_limit.mjs starts and stops a test against luck there, on 25,000
  rows, and test/ignore_at_the_limit.mjs ignores the last of as many. No other browser is tried.
- The limits, undo and saving have their own tests.
- So does reading pasted text, of which three things are proved. Text within the limit gives at most
  25,000 rows. Each row comes from a line of just two cells, read with one decimal mark for the whole
  text, which is yours if you picked one. And there are as many rows and reported lines as there are
  lines with a value, less a first line of names. Splitting lines into cells, telling names from
  numbers, reading a number, the guess, the warning and that a good line is accepted are only tested.

## How exact the numbers are

*Close* means within a hundredth of the line's fitting error, or within rounding if that's more.

- **A line is close to the true least-squares one** at every row that it's fitted to, and so is each
  fold's. A far-off x, such as a 0 among timestamps, makes no difference to that.
- **Or else it's refused as too extreme to fit.** That's if joining its pieces would magnify a float's
  last digit over a million times. It takes a smooth knot, and xs that span over a million times
  their smallest gap, and even then it's rare. Any line is refused if its arithmetic overflows.
- **Saved work whose line is too extreme** opens with all its rows and ticks. Its pieces are made
  straight, its knots go too if that isn't enough, and the page says that the line is a simpler one.
- **Each form of the formula is close to the line** at every row that isn't ignored. Math rounds each
  term to a ten-thousandth of the line's rise and fall, or finer, and the other forms to a billionth.
  A piece then gets more digits until it's close, so on exact data Math is long too. Its powers are
  of the distance from its left end, or from its middle row if the left end can't be made close.
- **Or else the page says that it's inexact,** beside the formula and not in the copied text. That's
  when terms have to cancel more finely than a float can, or than a spreadsheet's 15 digits can, as
  for a cubic through a 0 and timestamps a second apart. The download still has the fitted values.
- **The table's fitted values and errors are close to the download's,** and within a hundredth of
  their row's y too, or within rounding if that's more. So a row with a small y may have more digits
  than the others, and one whose y is 0 has many. A withheld error may stop at four digits, and an
  error that's only rounding shows as 0.
- **A card gives slopes to four digits,** or to as many more as will tell a sharp knot's two apart.
  It adds none if the turn is only rounding over the shorter piece, or if the rows lie on the line
  without the knot.

## Ignoring a row

An ignored row is neither fitted nor withheld. The line, the errors, the verdicts, the map, the test
against luck and the formula all come from the other rows, so its y has no effect on any of them.

- **Every row keeps its fold.** The folds are dealt to all the rows, ignored or not, by Reshuffle too.
  It skips a split where the rows that aren't ignored would leave a piece short. A tick leaves the
  knots and the pieces' shape as they are.
- **The row stays on show,** as a hollow dot on the main chart, whose axes don't move. It has no bar
  among the leftover errors. In the table and the download, its fitted value and errors are empty,
  so it goes to the end of a table that's sorted by one of those.
- **The line and the map span the other rows,** so they stop short of an ignored row at either end.
  A knot that's placed by hand still lands on the same round xs.
- **A tick is refused if it would leave a piece too few points,** as a knot's move is. The box goes
  back to how it was, and the page says why. So is a tick or an untick that leaves numbers too
  extreme to fit.
- **Each tick or untick is one step to undo.** One that's made during a drag first drops the knot
  where it is, which is a step of its own.
- **Ticks are saved** with the rest of the work, and a save from before there were any opens with
  none. Accepting the data dialog, even with Keep the knots, or opening an example clears them.
  Edit the current data gives every row.

## Testing a knot against luck

The test makes up 99 series that lack the knot's bend. Each is the line without the knot, plus noise
that's made from that line's own leftover errors by coin flips, and is as streaky as they are. In
each, it tries the knot at up to 40 of the rows' xs, and keeps the best gain. The **count** is how
many of those match or beat the real knot's gain, where it now stands.

- **At a count of 5 or more,** "Useful" becomes "Too close to call". Nothing else changes. The map's
  level line is the withheld error that the knot must get under for a count of 4 or less.
- **A result lasts** while its knot is moved, even by Undo, and while others are selected. It goes,
  and a running test stops, when the data, the ignored rows, the split, the shape, its joint or
  another knot changes, or its knot is removed. It doesn't come back, and isn't saved.
- **One test runs at a time,** and a stopped one has no count. Testing a knot again drops its result
  until the new one is done. The coins depend only on the split's number.
- **Gains within a billionth match,** so rounding doesn't break a tie. A made-up series that happens
  to lie on the line without the knot gains nothing.
- **There's no noise to test** if the rows lie on the line without the knot.
- **It takes** about a second at 100 rows with a knot or two. At 25,000 it takes about a minute with
  one knot and straight pieces, and three with twelve knots and cubics. Those are Chromium's times on
  an idle machine. It runs in a worker, so the page stays usable. If the worker's script can't be
  loaded, or the arithmetic overflows, the page says that the test couldn't be run.

This is how often one sharp knot, at the best of the test's places, ends "Useful". Each line is 1,000
drawn series of y = 0.1x plus noise, with x from 0 to 59, on split no. 1. The noise is normal, with a
standard deviation of about 1. The tests repeat the first 100 series of the first, second and fourth
lines, and the rest were measured once.

| Bend | Share of the noise that carries over to the next row | Untested | Tested |
|-|-|-:|-:|
| None | 0 | 18% | 2% |
| None | 0.7 | 76% | 6% |
| None | 0.95 | 95% | 18% |
| The slope falls by 0.2 at x = 30 | 0 | 100% | 100% |
| The same | 0.7 | 100% | 64% |

**The test has a limit on each side.** Streaky noise can hide a real bend, as in the last line, and
very long streaks can still fool it, as in the third.

## What the brief left open

- **There are three verdicts.** A knot is *useful* if its gain in squared error, row by row, is over
  one standard error. A smaller gain is *too close to call*, as is one that the test finds luck can
  match, and no gain is *not earned*. A gain that's only floating-point rounding counts as none.
- **Rounding** is about a billionth of the ys' range, and more if the xs or ys have more digits than
  a float holds. A smaller bend counts as rounding, such as one of 14 in ys that span 1e11.
- **A knot isn't earned if the rows lie on the line without it.** They do if one of that line's five
  fits passes within rounding of every row, withheld or not. The card then says that the knot doesn't
  change the withheld error, and such a line's withheld errors are shown as 0. The rule has a limit
  on each side. Noise under the allowance is taken for rounding, even where a far-off x would magnify
  it. And if all five folds have a row so isolated that its fit misses it, rounding can still earn
  a knot.
- **An untested verdict can be luck,** since you choose where the knots go while looking at the
  scores, and they take the rows' noise to be independent. On 60 rows with no bend, the best place is
  "Useful" 18% of the time, and 76% in streaky noise. The test against luck cuts those to 2% and 6%.
- **The pieces always meet.** A smooth knot matches their slopes, and for cubics their curvature.
  Straight pieces can't do that, so asking for a smooth knot makes them quadratic.
- **Each piece needs enough points of its own,** even where its neighbors would pin it down. A point
  that's on a knot belongs to the piece on its right. Reshuffle skips a split that leaves one short.
- **Keep the knots** keeps the split's number too, so an edit that changes no x changes no fold.
- **The first line names the axes** if it has just two cells, and both could be names. A cell can't be
  one if it's empty, if it starts with a plus, a minus or a point, or if it has a digit before any
  letter, in any alphabet. So `Q1`, `Цена1` and `%` are names, and `,05`, `(5)`, `$1` and `½` aren't.
  Any other first line is read or reported like the rest.
- **Tabbed text keeps its columns.** Text is tabbed when more than half of the lines that aren't
  blank have a tab between two values. Then an empty cell keeps its place, and a space separates
  nothing. Columns that are empty on every line are ignored, as is padding at a line's end. x and y
  are the first two columns left, and a line that isn't just those two numbers is reported. A tab
  that follows a comma or a semicolon is only padding.
- **The decimal mark is a guess until you pick it.** The guess is the mark that reads more lines. A
  tie goes to Comma where semicolons separate the values, and otherwise to Point. The other mark
  only groups thousands, and a number that doesn't fit is reported. If the marks tie but give
  different numbers, the dialog shows the first such value both ways until you pick, unless commas
  separate the values. A pick never changes where the lines are split.
- **A pick belongs to its text.** It lasts while you type, delete or paste in more lines, and across
  a reload. A file, earlier text, the current data, or a paste that leaves none of the old text
  starts from the guess again. So does a paste into an empty field.
- **The limits** are 12 knots, 25,000 pasted lines or 3 MB, numbers up to 1e60, xs that are 0 or at
  least 1e-60 in size, and ys that are all the same or span at least 1e-60. Dates aren't read. Lines
  that can't be used are reported before you accept the data. At the limits, a step of a knot takes
  about a second, which is acceptable.
- **A reload keeps that tab's work,** and the text in its dialog. A new tab opens on the latest change
  in any tab, except that an example never replaces pasted data. After a reload on an example, Undo
  leads back to that data. A save that can't be read, that leaves a piece too few points or whose
  knots share a letter is passed over, and with none left the page opens on the first example.
- **One study is kept** once its tabs are closed: the pasted data that was last changed, and its
  knots. No button erases it. Clearing the site's data in the browser does that.

## Limits that may catch you out

- All three plots and a knot's steps still span an ignored x, so to drag a knot beside a far-off one,
  you have to delete its line.
- A ticked row moves at once in a table that's sorted by a fitted value or an error, so a second click
  in the same place ticks another row.
- The page doesn't say when it takes errors for rounding, so one huge row, such as 9999999999 for a
  missing x and y, can make both totals 0 and a real bend "Not earned".
- One far-off row can be nearly all of the withheld error and so settle a verdict, and if it's far
  enough, rounding picks between "Useful" and "Too close to call".
- One line can turn the guessed decimal mark, so a stray `34,1` among ys such as `51.125` makes those
  1,000 times too large, with no warning that their points were taken for thousands.
- Repeated rows aren't pointed out, and since a withheld row's copy is still fitted, they can make
  noise "Useful" until it's tested against luck.
- The map tries evenly spaced xs, so it can miss a bend where the rows crowd together, as among
  log-spaced doses.
- Undo keeps 200 steps, and each arrow key is one, so small moves can push replaced data out of it.
- Any change in an older tab, even an Undo, saves its pasted data over newer data from another tab,
  which is lost if that tab is closed.
- A knot's field doesn't take a number just as the chart writes it, so `20,500` or `20500,5` leaves
  the knot where it was, and you have to type `20500` or `20500.5`.

## The code

In site/src, rules/ fits and scores, text/ reads data and writes formulas, state/ has the vars,
chart/ draws the plots, and panels/ has the other views.

The page uses Stet's look, data_table, code_view, undo, uploads, icons, dialog, toasts, tabs, menus,
tooltips and shortcuts. It leaves out two parts that might have fitted. zoomable pans by dragging
and by the arrow keys, which move knots here. panes fills a box of fixed size, and this page scrolls.
