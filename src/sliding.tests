import random
import ./blur

type Reach = Int where 0 <= it <= 2

// One sum, a cell at a time. It adds in the same order as the vectors do, so no bit may differ.
fn plain_sum(shape: Blur, direction: Direction, box: fn(Int, Int) -> F32) -> F32 {
  var sum = F32(0)
  for y in 0..shape.height() {
    for x in 0..shape.width() {
      weight = match direction {
        :spread => shape.weight(shape.reach_x - x, shape.reach_y - y)
        :gather => shape.weight(x - shape.reach_x, y - shape.reach_y)
      }

      sum = box(x, y).mul_add(weight, sum)
    }
  }

  sum
}

test "the vectors give the plain sums" (reach_x: Reach, reach_y: Reach, seed: u32) {
  set_time_limit(120s)
  var rng = random.new(seed)
  direction = Direction.all[rng.below(2)]
  channels = 1 + 2 * rng.below(2)
  shape = blur.of_light(reach_x, reach_y, blur.Frame { width: 5, height: 5 }, (dx, dy) => {
    if (dx, dy) == (0, 0) or rng.chance(0.6) { 0.1 + rng.float() } else { 0.0 }
  })

  var indents: Indents = [0; group]
  for row in 0..group { indents[row] = rng.below(4) * channels }

  // A block of a narrow photo runs on into the rows below.
  stride = each(1, block - 1, block, block + 1) + deepest(indents) + 2 * reach_x * channels
  (top, left) = (rng.below(4), deepest(indents))
  source = List.filled_by(
    (top + group + 2 * reach_y + 2) * stride + block,
    _ => F32(rng.float() * 500.0 - 250.0),
  )

  for y, row in Stencil(shape, direction, channels, stride, indents, top, left).sums(source) {
    for i in 0..block {
      expect row[i / lanes][i % lanes] == plain_sum(shape, direction, (dx, dy) => {
        below = top + y + dy
        source[below * stride + indents[below % group] + left + i - indents[y] + dx * channels]
      })
    }
  }
}

test "in a narrow buffer, indents can put an earlier tap past the last one" {
  point = blur.disk(1.0, blur.Frame { width: 1, height: 1 })
  stencil = Stencil(point, :gather, 1, 4, [0, 0, 0, 3], 1, 3)
  expect stencil.taps.map(tap => tap.offset) == [7, 11, 18, 16]
  expect stencil.furthest == 18
}

test "a block is sheared along a streak, and left square for a disk" {
  frame = blur.Frame { width: 99, height: 99 }
  expect indents_for(blur.streak(20.0, 45.0, frame), 1) == [0, 1, 2, 3]
  expect indents_for(blur.streak(20.0, 135.0, frame), 3) == [9, 6, 3, 0]
  expect indents_for(each(blur.disk(9.0, frame), blur.streak(9.0, 0.0, frame)), 3) == [0, 0, 0, 0]
}

test "spreading moves light the blur's way, and gathering moves it back" {
  to_the_right = blur.of_light(1, 0, blur.Frame { width: 3, height: 1 }, (dx, _) => {
    if dx == 1 { 1.0 } else { 0.0 }
  })

  var source = List.filled(group * 5 + block, F32(0))
  source[2] = 9.0
  expect Stencil(to_the_right, :spread, 1, 5, [0; group]).sums(source)[0][0][..3] == [0.0, 0.0, 9.0]
  expect Stencil(to_the_right, :gather, 1, 5, [0; group]).sums(source)[0][0][..3] == [9.0, 0.0, 0.0]
}
