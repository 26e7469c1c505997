# Trend Line With Knots

This web page helps you find out whether a trend really changed direction. You paste pairs of
numbers, and it fits a line through them in pieces. You drag the *knots*, where one piece hands over
to the next. The page then says whether each bend is earned, by how well the line predicts rows that
were withheld from the fit, and it gives you the line's formula.

The page runs in your browser and has no server. It's written in Stet, whose pages are experimental.
To start it, run this command in this folder, and open the address that it prints.

    stet run --watch

## An example

1. Copy these lines, paste them anywhere on the page, and press **Use this data**.

   ```
   Month,Sales
   1,10
   2,14
   3,17
   4,22
   5,25
   6,30
   7,33
   8,32
   9,30
   10,29
   11,26
   12,25
   ```

2. Click the chart near month 7 to add a knot. In the field on its card, type `7` and press Enter.
3. The card's verdict is **Useful**. It says "It lowers the withheld error by 89.4%.", from 5.555
   without the knot to 0.5889 with it.
4. Press **Test against luck**. Luck does as well in 0 of 99 made-up series, so the verdict stands.
5. Press **Copy** under the formula, and you get this.

   ```
   y = 9.83 + 3.9305(x − 1)   for x < 7
   y = 33.413 − 1.6945(x − 7)   for x ≥ 7
   ```

To score a line, the page deals the rows into five *folds*, and that deal is the *split*. In a
*round*, it fits the line five times, each time without one fold, and has it predict that fold. The
*withheld error* is the root mean square of those misses. The *fitting error* is the same measure
for the line that's fitted to all the rows.

## What else you can do

- You can drop a CSV file on the page, or pick one of the **Examples**. If a paste or a file replaces
  text in the dialog, **Bring back earlier text** returns it.
- Check the dialog's summary, and pick the **Decimal mark** if it has guessed wrong.
- Drag a knot, or use the arrow keys and Delete. Escape cancels a drag, and Ctrl+Z undoes any change.
- Make the pieces straight, quadratic or cubic, and each knot **sharp or smooth**.
- Under the chart, see the leftover errors, and a *map* of where the selected knot would help.
- **Show fold** shows one of the fits behind a verdict, and **Reshuffle** tries another split.
- Tick **Ignore** in the table of rows to see the line and the verdicts without a stray row.
- Copy the formula as math, for a spreadsheet, or in Python or R, or download the fitted rows.

## What's proved, and what's only tested

A *study* is a line that's been fitted and scored on the rows that aren't ignored, so those are the
rows that are meant here. A *workspace* holds one study, with its data, its split and any drag. A
test against luck is kept apart from both.

### Every row is withheld exactly once in a round

**Proved:**

- Each row is in one of five folds, and gets one error, from the line that's fitted to the other
  four. The withheld error is the root mean square of all those errors.
- The ys have no effect on the split.

**Only tested:** The folds are even and spread along the line, and rows that share an x are dealt at
random.

### The split stays fixed during a drag

**Proved:**

- A workspace's rows and folds never change, and a new workspace has no drag.
- A drag moves its knot and no other.
- Grabbing, moving, dropping or putting back a knot never makes a workspace. Only the code for
  opening the page, new data, Reshuffle, Undo, Redo and Ignore does.

**Only tested:** Each button and pointer event runs the right code, and nothing swaps in a workspace
that was made earlier.

### A knot is useful only if it lowers the withheld error

**Proved:**

- "With it" is the study's withheld error, and "Without it" is the one on the same split with just
  that knot gone.
- "Useful" and "Too close to call" both mean that the first is strictly lower, and "It raises" means
  that it's higher. A fold counts as helped only if its own error is lower.
- "It doesn't change" means that the two differ by no more than rounding, or that the rows were
  found to lie on the line without the knot. In that last case the knot is "Not earned" and helps no
  fold, whatever the two errors are.

**Only tested:** "Useful" is told from "Too close to call" correctly, the right amount counts as
rounding, rows that lie on a line are found to, and real bends and helped folds get their credit.

### Pieces with too few points are refused

**Proved:**

- In a study, each piece has at least 2, 3 or 4 different xs, as it's straight, quadratic or cubic,
  whichever fold is withheld.
- When a fit is refused for too few points, the piece that it names is really short.
- A refused change to the knots or the shape leaves the workspace as it was.

**Only tested:** Pieces that have enough points are accepted, and a refused tick or paste leaves the
work as it was.

### Each row is in exactly one piece

**Proved:**

- A study's knots run strictly from left to right, and each row is in one piece.
- The line, and each fold's, changes pieces at those knots, and predicts a row by the piece that
  it's in.

**Only tested:** The pieces meet, are smooth where they should be, and have the least squared error.

### A count of luck comes from all 99 series, made for the present study

**Proved:**

- A result has one gain from each of 99 series, all made for the same rows, split, shape, joint and
  other knots.
- A knot has a count just when it has a result for the present ones, and the count takes in all 99
  gains.

**Only tested:** The series differ, follow the line without the knot, and have the right noise and
streak. The places that are tried, each series' best gain and the map's level are right. The page
asks about the study that it shows, stops a test, and throws an outdated result away for good.

### The test against luck can only turn "Useful" into "Too close to call"

**Proved:**

- It does that just at a count of 5 or more, and changes no other verdict and no figure.
- Starting, running and dropping a test never make a workspace, refit the study or record a step to
  undo.

**Only tested:** The card and all three plots show that verdict.

### Ignoring a row takes away its y, and changes no fold, knot or shape

**Proved:**

- A workspace's study has just the rows that aren't ignored, in order, each with the fold that it
  got when all were dealt.
- Changing an ignored y leaves those rows the same, and an accepted study's lines, errors and
  verdicts too.
- After an accepted tick or untick, the data, folds, knots and shape are the same. That row is
  ignored or not as was asked, and no other row's tick changes.

**Only tested:** The map, the dashed line, the test against luck and the formula are made from that
study alone, and are brought up to date after a tick. A checkbox asks about its own row, and is
accepted when the other rows can be fitted. The table, the download and the hollow dots show ticks,
which are undone, saved and cleared.

### Every pasted line is accounted for

**Proved:**

- There are as many rows and reported lines as there are lines with a value, less a first line of
  names. Text within the limit gives at most 25,000 rows.
- Each row comes from a line of just two cells, read with one decimal mark for the whole text, which
  is yours if you picked one.

**Only tested:** Lines are split into the right cells, names are told from numbers, a number is read
correctly, the guess and its warning are right, and a good line is accepted.

### Where the proofs stop

The proofs say which rows and knots each line was fitted to, and nothing of the arithmetic that fits
it. They're about the study's own numbers, and not how the page shows them. They don't rule out a
panic or a hang, and those about drags and running tests assume that pages run as Stet's experimental
model says.

A few things are checked as the page runs. Indexes and `require` lines are guarded where they aren't
proved. Undo, Redo and Escape fit an earlier line again, and would panic if it were now refused. Each
fit estimates its own rounding, and each formula's numbers are tried at every row before it's shown.

Everything else is only tested, including the limits, undo, saving and showing rounding as 0.

- The fit is compared with a separate textbook version, and so are the charts and figures that page
  tests read back. On drawn clumps of xs and far-off strays, the fit is compared with the true line,
  which is worked out in whole numbers of any size.
- A small calculator works out all four forms of the formula from their text, and they're compared
  with the line, on those clumps and strays too. No test runs them in a real spreadsheet, Python or R.
- The table is compared with the download, and the cards' slopes with known turns.
- The scripts in test/ drive the built site in Chromium. One pastes text with a picture, as a
  spreadsheet copies it. On 25,000 rows, one starts and stops a test against luck, and one ignores the
  last row. No other browser is tried.

## The rules

### Reading data

- **Lines that can't be used are reported** before you accept the data.
- **The first line names the axes** if it has just two cells, and both could be names. A cell can't be
  one if it's empty, if it starts with a plus, a minus or a point, or if it has a digit before any
  letter, in any alphabet. So `Q1`, `Цена1` and `%` are names, and `,05`, `(5)`, `$1` and `½` aren't.
  Any other first line is read or reported like the rest.
- **Tabbed text keeps its columns.** Text is tabbed when more than half of the lines that aren't
  blank have a tab between two values. Then an empty cell keeps its place, and a space separates
  nothing. Columns that are empty on every line are ignored, as is padding at a line's end. x and y
  are the first two columns left, and a line that isn't just those two numbers is reported. A tab
  that follows a comma or a semicolon is only padding.
- **The decimal mark is a guess until you pick it.** The guess is the mark that reads more lines. A
  tie goes to Comma where semicolons separate the values, and otherwise to Point. The other mark
  only groups thousands, and a number that doesn't fit is reported. If the marks tie but give
  different numbers, the dialog shows the first such value both ways until you pick, unless commas
  separate the values. A pick never changes where the lines are split.
- **A pick belongs to its text.** It lasts while you type, delete or paste in more lines, and across
  a reload. A file, earlier text, the current data, or a paste that leaves none of the old text
  starts from the guess again. So does a paste into an empty field.
- **Keep the knots** keeps the split's number too, so an edit that changes no x changes no fold.

### Pieces and verdicts

- **The pieces always meet.** A smooth knot matches their slopes, and for cubics their curvature.
  Straight pieces can't do that, so asking for a smooth knot makes them quadratic.
- **Each piece needs enough points of its own,** even where its neighbors would pin it down. A point
  that's on a knot belongs to the piece on its right, and an ignored one doesn't count. Reshuffle
  skips a split that leaves a piece short.
- **There are three verdicts.** A knot is *useful* if its gain in squared error, row by row, is over
  one standard error. A smaller gain is *too close to call*, and no gain is *not earned*.

### Testing a knot against luck

An untested verdict can be luck, since you choose where the knots go while looking at the scores, and
the scores take the rows' noise to be independent. So the test makes up 99 series that lack the knot's
bend. Each is the line without the knot, plus noise that's made from that line's own leftover errors
by coin flips, and is as streaky as they are. In each, the test tries the knot at up to 40 of the
rows' xs, and keeps the best gain. The *count* is how many of those match or beat the real knot's
gain, where it now stands.

- **The map's level line** is the withheld error that the knot must get under for a count of 4 or
  less, at which a useful knot stays useful.
- **A result lasts** while its knot is moved, even by Undo, and while others are selected. It goes,
  and a running test stops, when the data, the ignored rows, the split, the shape, its joint or
  another knot changes, or its knot is removed. It doesn't come back, and isn't saved.
- **One test runs at a time,** and a stopped one has no count. Testing a knot again drops its result
  until the new one is done. The coins depend only on the split's number.
- **It runs in a worker,** so the page stays usable. If the worker's script can't be loaded, or the
  arithmetic overflows, the page says that the test couldn't be run.

### Ignoring a row

- **An ignored row is neither fitted nor withheld,** but it's still dealt a fold, by Reshuffle too.
- **The row stays on show,** as a hollow dot on the main chart, whose axes don't move. It has no bar
  among the leftover errors. In the table and the download, its fitted value and errors are empty,
  so it goes to the end of a table that's sorted by one of those.
- **The line and the map span the other rows,** so they stop short of an ignored row at either end.
  A knot that's placed by hand still lands on the same round xs.
- **A tick is refused if it would leave a piece too few points,** as a knot's move is. So is a tick or
  an untick that leaves numbers too extreme to fit. The box goes back, and the page says why.
- **Each tick or untick is one step to undo.** One that's made during a drag first drops the knot
  where it is, which is a step of its own.
- **New data clears the ticks,** whether you accept the dialog, even with Keep the knots, or open an
  example. Edit the current data gives every row.

### Rounding

A computer's arithmetic leaves tiny errors, even where a line fits exactly. The page takes about a
billionth of the ys' range for *rounding*, and more if the xs or ys have more digits than a float
holds.

- **A gain that's only rounding counts as none,** and an error that's only rounding shows as 0.
- **The rows *lie on* a line** if one of its five fits passes within rounding of every row, withheld
  or not. All of that line's withheld errors are then shown as 0.
- **If the rows lie on the line without a knot,** that knot has no noise to test against luck. A
  made-up series that happens to lie on that line gains nothing.
- **In the test against luck, gains within a billionth match,** so rounding doesn't break a tie.
- **Something real can be taken for rounding, and the page doesn't say when.** That happens to a bend
  of 14 in ys that span 1e11, and to slight noise even where a far-off x would magnify it. One huge
  row, such as 9999999999 for a missing x and y, can make both totals 0 and a real bend "Not earned".
- **Rounding can be taken for something real.** It can earn a knot if all five folds have a row so
  isolated that its fit misses it. And beside one row that's far enough off, it picks between "Useful"
  and "Too close to call".

### How close the figures are

*Close* means within a hundredth of the line's fitting error, or within rounding if that's more.

- **A line is close to the true least-squares one** at every row that it's fitted to, and so is each
  fold's. A far-off x, such as a 0 among timestamps, makes no difference to that.
- **Or else it's refused as too extreme to fit.** That's if joining its pieces would magnify a float's
  last digit over a million times. It takes a smooth knot, and xs that span over a million times
  their smallest gap, and even then it's rare. Any line is refused if its arithmetic overflows.
- **Each form of the formula is close to the line** at every row that isn't ignored. Math rounds each
  term to a ten-thousandth of the line's rise and fall, or finer, and the other forms to a billionth.
  A piece then gets more digits until it's close, so on exact data Math is long too. Its powers are
  of the distance from its left end, or from its middle row if the left end can't be made close.
- **Or else the page says that it's inexact,** beside the formula and not in the copied text. That's
  when terms have to cancel more finely than a float can, or than a spreadsheet's 15 digits can, as
  for a cubic through a 0 and timestamps a second apart. The download still has the fitted values.
- **The table's fitted values and errors are close to the download's,** and within a hundredth of
  their row's y too, or within rounding if that's more. So a row with a small y may have more digits
  than the others, and one whose y is 0 has many. A withheld error may stop at four digits.
- **A card gives slopes to four digits,** or to as many more as will tell a sharp knot's two apart.
  It adds none if the turn is only rounding over the shorter piece, or if the rows lie on the line
  without the knot.

### Saving

- **A reload keeps that tab's work,** with its ticks and the text in its dialog. A save from before
  there were ticks opens with none.
- **A new tab opens on the latest change in any tab,** except that an example never replaces pasted
  data. After a reload on an example, Undo leads back to that data.
- **One study is kept** once its tabs are closed: the pasted data that was last changed, and its
  knots. No button erases it. Clearing the site's data in the browser does that.
- **A damaged save is passed over,** if it can't be read, leaves a piece too few points or has knots
  that share a letter. With no save left, the page opens on the first example.
- **Saved work whose line is too extreme** opens with all its rows and ticks. Its pieces are made
  straight, and its knots go too if that isn't enough. The page says that the line is a simpler one,
  unless it's an example's, or another tab has since saved that same simpler line.

## The limits

Those of the arithmetic are under [Rounding](#rounding) and
[How close the figures are](#how-close-the-figures-are).

### Size and speed

- A line can have 12 knots, and a paste can have 25,000 lines or 3 MB. At those limits, a step of a
  knot takes about a second.
- Numbers can be up to 1e60. An x has to be 0 or at least 1e-60 in size, and the ys have to be all
  the same or span at least 1e-60.
- A test against luck takes about a second at 100 rows with a knot or two. At 25,000 it takes about a
  minute with one knot and straight pieces, and three with twelve knots and cubics. Those are
  Chromium's times on an idle machine.

### Reading numbers

- Dates aren't read.
- One line can turn the guessed decimal mark. A stray `34,1` among ys such as `51.125` makes those
  1,000 times too large, with no warning that their points were taken for thousands.
- A knot's field doesn't take a number just as the chart writes it. `20,500` or `20500,5` leaves the
  knot where it was, and you have to type `20500` or `20500.5`.

### Stray and crowded rows

- One far-off row can be nearly all of the withheld error, and so settle a verdict.
- All three plots and a knot's steps still span an ignored x, so to drag a knot beside a far-off one,
  you have to delete its line.
- A ticked row moves at once in a table that's sorted by a fitted value or an error, so a second click
  in the same place ticks another row.
- The map tries evenly spaced xs, so it can miss a bend where the rows crowd together, as among
  log-spaced doses.

### Luck

This table shows how often one sharp knot, at the best of the test's places, ends "Useful". Each line
is 1,000 drawn series of y = 0.1x plus noise, with x from 0 to 59, on split no. 1. The noise is
normal, with a standard deviation of about 1. The project's tests repeat the first 100 series of the
first, second and fourth lines, and the rest were measured once.

| Bend | Share of the noise that carries over to the next row | Untested | Tested |
|-|-|-:|-:|
| None | 0 | 18% | 2% |
| None | 0.7 | 76% | 6% |
| None | 0.95 | 95% | 18% |
| The slope falls by 0.2 at x = 30 | 0 | 100% | 100% |
| The same | 0.7 | 100% | 64% |

- Very long streaks can still fool the test, as in the third line, and streaky noise can hide a real
  bend, as in the last.
- Repeated rows aren't pointed out. A withheld row's copy is still fitted, so they can make noise
  "Useful" until it's tested against luck.

### Undo and tabs

- Undo keeps 200 steps, and each arrow key is one, so small moves can push replaced data out of it.
- Any change in an older tab, even an Undo, saves its pasted data over newer data from another tab,
  which is lost if that tab is closed.

## The code

    stet test --scripts    # runs the tests, which need Chromium
    stet prove             # proves the claims
    stet release           # writes the site to site/dist

The page is in site/src, with its tests beside the code that they test.

- rules/ fits and scores. The top of fit.stet tells how the fit works.
- text/ reads data, and writes figures and formulas. display.stet decides how rounding is shown.
- state/ has the vars that the page's parts share, and the ways in which they change.
- chart/ draws the plots, and panels/ has the other views.
- testing/ has what tests share: sample data, the page's driver and readers, and the separate answers
  from the textbook, the true fit and the calculator. Keep those apart from the code that they check.

The page uses Stet's look, data_table, code_view, undo, uploads, icons, dialog, toasts, tabs, menus,
tooltips and shortcuts. It leaves out two parts that might have fitted. zoomable pans by dragging
and by the arrow keys, which move knots here. panes fills a box of fixed size, and this page scrolls.
