# Trend Line With Knots

A web page for finding out whether a trend really changed direction. You drag the knots of a
flexible line through your data, and rows that were withheld from the fit say whether each bend is
earned. It has no server. It's written in Stet, whose pages are experimental.

    stet run --watch    # serves the page
    stet test           # runs the tests, which need Chromium
    stet prove          # proves the claims
    stet release        # writes the site to site/dist

## Using it

- **Paste** two columns anywhere on the page, drop a CSV file on it, or pick an example.
- **Click** the chart to add a knot, and **drag** it. Escape cancels a drag. The arrow keys and
  Delete work on a knot too, and Ctrl+Z undoes any change.
- Make the pieces straight, quadratic or cubic, and each knot **sharp or smooth**.
- Under the chart are the leftover errors, and a map of where the selected knot would help.
- Each knot's card has its verdict. **Show fold** shows one of the fits behind it, and
  **Reshuffle** tries another split.
- Copy the **formula** as math, for a spreadsheet, or in Python or R, or download the fitted rows.

## The rules, and what's proved

The rules are in site/src/rules. The line and the verdicts on the page come from a `Study`, whose
claims are proved for calls that return.

| Rule | Proved | Only tested |
|-|-|-|
| Every row is withheld exactly once in a round. | Each row is in one of five folds and gets one error, from the line fitted to the other four. | The folds are even, and spread along the line. |
| The split stays fixed during a drag. | Refitting a study changes no row and no row's fold. | A drag only refits, and a reshuffle ends the drag. |
| A knot is useful only if it lowers the withheld error. | If a knot is called useful, the withheld error on the same split is strictly higher without it. | That error is the root mean square of the rows' errors. Real bends do get called useful. |
| Pieces with too few points are refused. | In a study, each piece has 2, 3 or 4 different xs, as it's straight, quadratic or cubic, whichever fold is withheld. A fit gives that refusal only if a piece is short. A refused refit changes nothing. | Which xs belong to which piece. |

The rest is only tested. The least-squares fit is compared with a separate textbook version, and
page tests read the charts and figures back and compare them with that too. Reading pasted text,
the formula, undo and saving have their own tests. The exported code is checked as text, and the
Python expressions by a small evaluator. No test runs it in a spreadsheet, Python or R.

## What the brief left open

- **There are three verdicts.** A knot is *useful* if its gain in squared error, row by row, is over
  one standard error. A smaller gain is *too close to call*, and no gain is *not earned*. A gain
  that's only floating-point rounding counts as none.
- **The scores are a little hopeful,** since you choose where the knots go while looking at them.
  They also take the rows' noise to be independent. The page says both.
- **The pieces always meet.** A smooth knot matches their slopes, and for cubics their curvature.
  Straight pieces can't do that, so asking for a smooth knot makes them quadratic.
- **Each piece needs enough points of its own,** even where its neighbors would pin it down. A point
  that's on a knot belongs to the piece on its right. Reshuffle skips a split that leaves one short.
- **The limits** are 12 knots, 25,000 pasted lines, numbers up to 1e60, and xs that are 0 or at least
  1e-60 in size. Dates aren't read. Lines that can't be used are reported before you accept the data.
- **The latest change in any tab is saved** in the browser, and is what the page next opens on.

## The code

In site/src, rules/ fits and scores, text/ reads data and writes formulas, state/ has the vars,
chart/ draws the plots, and panels/ has the other views.

The page uses Stet's look, data_table, code_view, undo, uploads, icons, dialog, toasts, tabs, menus,
tooltips and shortcuts. It leaves out two parts that might have fitted. zoomable pans by dragging
and by the arrow keys, which move knots here. panes fills a box of fixed size, and this page scrolls.
