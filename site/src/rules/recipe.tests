import ../testing/samples { points_of, scatter }
import ../testing/textbook { predict }
import ./curve { Point }
import ./model { Knot, Shape }
import ./split { deal }

test "a series has the real xs and folds, and each row's fresh part with one sign or the other" (
  seed: u16,
  shape: Shape,
) {
  points = scatter(seed).map(point => Point { ..point, y: point.y + 3.0 * (9.0 * point.x).sin() })
  model = Model { shape, knots: [Knot { id: 1, x: 0.1 }] }
  rows = deal(points, seed)
  recipe = Recipe(rows, model)
  made_up = recipe.series(seed, 0)
  expect made_up.size == rows.size

  var error_before = 0.0, noise_before = 0.0, products = 0.0, squares = 0.0
  for i, row in rows.sorted_by(it => it.point.x) {
    expect made_up[i].point.x == row.point.x and made_up[i].fold == row.fold
    height = predict(points, model, row.point.x)
    (error, noise) = (row.point.y - height, made_up[i].point.y - height)
    fresh = error - recipe.streak * error_before
    expect (noise - recipe.streak * noise_before).abs().is_near(fresh.abs(), 1e-6)
    products += error * error_before
    squares += error * error
    (error_before, noise_before) = (error, noise)
  }

  expect recipe.streak.is_near(max(products / squares, 0.0), 1e-6)
}

test "rows that share an x are taken in pasted order" {
  // The line is y = 0, and the errors are 3, 1, −4, −1, 1, 1, 0 and −1 in the order that counts.
  pairs = [(2.0, 1.0), (0.0, 3.0), (1.0, -1.0), (0.0, 1.0), (2.0, 0.0), (0.0, -4.0), (1.0, 1.0)]
  rows = deal(points_of(pairs + [(2.0, -1.0)]), each(1..5))
  expect Recipe(rows, Model { shape: :straight }).streak.is_near(3.0 / 30.0, 1e-9)
}

// Whether each row of a series kept its sign, for errors that alternate and so have no streak.
fn flips(size: F64, shuffle: Int, number: Int) -> List<Bool> {
  points = List.filled_by(1001, x => Point { x: F64(x), y: if x % 2 == 0 { size } else { -size } })
  made_up = Recipe(deal(points, 1), Model { shape: :straight }).series(shuffle, number)
  List.filled_by(points.size, i => made_up[i].point.y * points[i].y > 0.0)
}

test "the coins are fair, whatever the ys, and new for each series and each split" {
  coins = flips(1.0, 1, 0)
  expect 450 < coins.count(is_heads => is_heads) < 550
  expect flips(-7.0, 1, 0) == coins
  for others in [flips(1.0, 1, 1), flips(1.0, 2, 0)] {
    expect 450 < List.filled_by(coins.size, i => coins[i] == others[i]).count(same => same) < 550
  }
}
