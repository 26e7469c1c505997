import test_tabs
import ../testing/driver { add_knot, hold, open_with }
import ../testing/plots { are_near, drawn }
import ../testing/samples { corners_at, dealt, noisy_valley }
import ../testing/textbook { fitting_errors, withheld_errors }

fn plotted(errors: [F64]) -> List<Point> {
  List.filled_by(errors.size, x => Point { x: F64(x), y: errors[x] })
}

test "both kinds of leftover error are the textbook's, and follow a drag" with test_tabs {
  points = noisy_valley()
  tab = open_with(points.reversed())
  add_knot(tab, 8.0)
  hold(tab, 8.0, 15.0)
  expect are_near(
    drawn(tab, "#errors", ".dots").reversed(),
    plotted(fitting_errors(points, corners_at([15.0]))),
    0.05,
  )
  tab.pointer_up()
  tab.click("Withheld")
  expect are_near(
    drawn(tab, "#errors", ".dots").reversed(),
    plotted(withheld_errors(dealt(points), corners_at([15.0]))),
    0.05,
  )
}
