const roomy = Frame { width: 999, height: 999 }

test "a level streak spreads light evenly, and its ends may cover part of a pixel" {
  level = each(0.0, 180.0, -360.0)
  expect streak(5.0, level, roomy) == Blur { reach_x: 2, reach_y: 0, weights: List.filled(5, 0.2) }
  expect streak(2.0, level, roomy) == Blur { reach_x: 1, reach_y: 0, weights: [0.25, 0.5, 0.25] }
}

test "an upright streak is one pixel wide" {
  expect streak(2.0, each(90.0, -90.0), roomy)
    == Blur { reach_x: 0, reach_y: 1, weights: [0.25, 0.5, 0.25] }
}

test "45 degrees rises to the right" {
  shape = streak(2.0 * 2.0.sqrt(), 45.0, roomy)
  expect shape.weights == [0.0, 0.0, 0.25, 0.0, 0.5, 0.0, 0.25, 0.0, 0.0]
  expect shape.weight(1, -1) == 0.25
}

test "a streak has the length and the direction that were asked for" {
  degrees = each(10.0, 30.0, 60.0, 100.0, 135.0, 170.0)
  shape = streak(40.0, degrees, roomy)
  (cos, sin) = (degrees.to_radians().cos(), degrees.to_radians().sin())
  var along = 0.0, across = 0.0
  for dy in -25..=25 {
    for dx in -25..=25 {
      along += F64(shape.weight(dx, dy)) * (F64(dx) * cos - F64(dy) * sin).abs()
      across += F64(shape.weight(dx, dy)) * (F64(dx) * sin + F64(dy) * cos).abs()
    }
  }

  // A line's points are on average a quarter of its length from its middle.
  expect along.is_near(10.0, 0.05) and across < 0.4
}

test "a disk is round, and its diameter sets its area" {
  shape = disk(20.0, roomy)
  expect (shape.width(), shape.height()) == (21, 21)
  expect (1.0 / shape.weight(0, 0)).is_near(314.16, 1.0)
  expect shape.weight(6, 8) == shape.weight(-10, 0) and shape.weight(8, 8) == 0.0
}

test "a blur of one pixel or less is a single point" {
  point = Blur { reach_x: 0, reach_y: 0, weights: [1.0] }
  size = each(1.0, 0.5, 1e-300)
  expect disk(size, roomy) == point
  expect streak(size, each(0.0, 17.0, 45.0, 90.0, 1e300), roomy) == point
}

test "a streak of one pixel or less is a single point at any angle" (
  thousandths: u16,
  degrees: i32,
) {
  length = F64(1000 - thousandths % 1000) / 1000.0
  expect streak(length, F64(degrees) / 100.0, roomy) == disk(1.0, roomy)
}

test "a blur neither makes nor loses light" (tenths: u8, degrees: i16) {
  size = F64(Int(tenths) + 1) / 10.0
  shape = each(streak(size, F64(degrees), roomy), disk(size, roomy))
  var total = 0.0
  for weight in shape.weights { total += F64(weight) }
  expect total.is_near(1.0, 1e-6) and shape.weights.all(weight => weight >= 0.0)
  expect shape.weights == shape.weights.reversed()
}

test "a blur has to fit inside the photo" {
  row = Frame { width: 5, height: 1 }
  expect streak(5.0, 0.0, row) succeeds
  expect streak(each(5.1, 1e18, 1e308), 0.0, row) fails TooLarge {}
  expect streak(2.0, 90.0, row) fails TooLarge {}
  expect disk(each(2.0, 1e308), row) fails TooLarge {}
}
