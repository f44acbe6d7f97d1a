import random
import ./blur
import ./plain
import ./scenes { roomy }
import ./sliding

// The method as a textbook gives it, in F64, with no margins, bands or stencils. Its keys are
// (x, y, channel), and go past the frame. It rounds differently, unlike the plain version in
// plain.tests, which gives the very same bits.
type Scene = Map<(Int, Int, Int), F64>

fn textbook_start(photo: Picture, shape: Blur) -> Scene {
  samples = photo.samples()
  var scene: Scene = Map()
  for y in -shape.reach_y..photo.height + shape.reach_y {
    for x in -shape.reach_x..photo.width + shape.reach_x {
      for c in 0..photo.channels {
        nearest = y.clamp(0, photo.height - 1) * photo.width + x.clamp(0, photo.width - 1)
        scene[(x, y, c)] = F64(samples[nearest * photo.channels + c])
      }
    }
  }

  scene
}

// Returns the scene's mismatch, and the scene after one step down its gradient.
fn textbook_descent(scene: Scene, photo: Picture, shape: Blur) -> (F64, Scene) {
  var squares = 0.0, next = copy scene
  for i, sample in photo.samples() {
    (x, y, c) =
      (i / photo.channels % photo.width, i / photo.channels / photo.width, i % photo.channels)
    var sources = List<((Int, Int, Int), F64)>()
    for dy in -shape.reach_y..=shape.reach_y {
      for dx in -shape.reach_x..=shape.reach_x {
        sources.push(((x - dx, y - dy, c), F64(shape.weight(dx, dy))))
      }
    }

    var miss = F64(sample)
    for (place, weight) in sources { miss -= weight * scene[place] }
    for (place, weight) in sources { next[place] = next[place] + weight * miss }
    squares += miss * miss
  }

  ((squares / F64(photo.samples().size)).sqrt(), next)
}

// The guess with its margins, row by row.
fn light_of(guess: Guess) -> List<F32> {
  layout = guess.problem.layout
  var light = List<F32>()
  for y in 0..layout.height + 2 * layout.margin_y {
    for x in 0..layout.row_size + 2 * layout.margin_x {
      light.push(guess.light[layout.row_start(y) + x])
    }
  }

  light
}

fn check_against_textbook(size: (Int, Int, Int), reach_x: Int, reach_y: Int, seed: u32) {
  (width, height, channels) = size
  var rng = random.new(seed)

  // Pure noise has no sharp original, so it drives many pixels against zero.
  photo = scenes.picture(width, height, (_, _, _) => rng.below(256), channels)
  shape = blur.of_light(reach_x, reach_y, roomy, (_, _) => 0.001 + rng.float().powi(4))
  var guess = Guess(photo, shape, 2), scene = textbook_start(photo, shape), before = copy scene
  for round in 0..4 {
    expect guess.advance().is_near(textbook_descent(scene, photo, shape).0, 0.001)

    var ahead = copy scene
    for place, value in scene {
      ahead[place] = value + F64(round) / F64(round + 3) * (value - before[place])
    }

    before = copy scene
    for place, value in textbook_descent(ahead, photo, shape).1 { scene[place] = max(value, 0.0) }
    light = light_of(guess)
    for i, value in scene.values() { expect F64(light[i]).is_near(value, 0.001) }
    expect guess.light.all(value => value >= 0.0)
  }

  for i, sample in guess.finish().samples() {
    exact = scene[(i / channels % width, i / channels / width, i % channels)]
    expect F64(sample).is_near(min(exact, 255.0), 0.501)
  }
}

type Reach = Int where 0 <= it <= 2
type Small = Int where 1 <= it <= 5

test "each round agrees with the textbook" (
  width: Small,
  height: Small,
  reach: (Reach, Reach),
  seed: u32,
) {
  set_time_limit(120s)
  check_against_textbook((width, height, each(1, 3)), reach.0, reach.1, seed)
}

test "each round agrees with the textbook across bands of rows and strips of columns" {
  set_time_limit(120s)
  check_against_textbook(each((3, 2 * summed_rows + 3, 1), (530, 2, 3)), 2, 1, 7)
}

fn check_against_plain(photo: Picture, shape: Blur, bands: Int) {
  var guess = Guess(photo, shape, bands)
  for round in plain.rounds(photo, shape, 2) {
    expect light_of(guess) == round.light
    expect (copy guess).finish().samples() == round.samples
    expect guess.compare() == round.mismatch
    expect guess.advance() == round.mismatch
  }
}

test "each round has the plain version's bits" (reach: (Reach, Reach), seed: u32) {
  set_time_limit(120s)
  var rng = random.new(seed)
  (width, height, channels) = (1 + rng.below(40), 1 + rng.below(12), 1 + 2 * rng.below(2))
  white = [1, 200, 255, 256, 4095, 65535][rng.below(6)]
  photo = scenes.picture(width, height, (_, _, _) => rng.below(white + 1), channels, white)
  shape = blur.of_light(reach.0, reach.1, roomy, (dx, dy) => {
    if (dx, dy) == (0, 0) or rng.chance(0.5) { 0.1 + rng.float() } else { 0.0 }
  })

  check_against_plain(photo, shape, 1 + rng.below(4))
}

// A few lit cells, often at the box's sides, so that even a long blur is quick to add up.
fn sparse_blur(reach_x: Int, reach_y: Int, edit rng: random.Rng) -> Blur {
  var lit = Map<(Int, Int), F64>()
  for _ in 0..1 + rng.below(4) {
    dx = (rng.below(4 * reach_x + 1) - 2 * reach_x).clamp(-reach_x, reach_x)
    lit[(dx, rng.below(2 * reach_y + 1) - reach_y)] = 0.1 + rng.float()
  }

  frame = blur.Frame { width: 2 * reach_x + 1, height: 2 * reach_y + 1 }
  blur.of_light(reach_x, reach_y, frame, (dx, dy) => lit.get((dx, dy)) else 0.0)
}

fn speckled(width: Int, height: Int, channels: Int, edit rng: random.Rng) -> Picture {
  white = [255, 65535][rng.below(2)]
  scenes.picture(width, height, (_, _, _) => rng.below(white + 1), channels, white)
}

test "rounds have the plain version's bits wherever a row ends near the end of a strip" (
  seed: u32,
) {
  set_time_limit(120s)
  var rng = random.new(seed)
  (channels, reach_x, reach_y) = (1 + 2 * rng.below(2), rng.below(20), rng.below(2))

  // The photo's row, the guess's or the residual's ends just before, at or after the strip does.
  slack = [2, 2 * reach_x * channels + sliding.lanes, 2 * sliding.block][rng.below(3)]
  row_size = (1 + rng.below(2)) * layout.strip + 3 - rng.below(slack + 4)
  photo = speckled(row_size / channels, 1 + rng.below(10), channels, edit rng)
  check_against_plain(photo, sparse_blur(reach_x, reach_y, edit rng), 1 + rng.below(3))
}

test "rounds have the plain version's bits where bands meet, even if a seam fills its band" (
  seed: u32,
) {
  set_time_limit(120s)
  var rng = random.new(seed)
  photo =
    speckled(1 + rng.below(rng.below(60) + 1), 1 + rng.below(90), 1 + 2 * rng.below(2), edit rng)
  check_against_plain(photo, sparse_blur(rng.below(4), rng.below(12), edit rng), 1 + rng.below(16))
}

test "rounds have the plain version's bits where bands cross strips, or a blur outgrows a strip" {
  set_time_limit(120s)
  var rng = random.new(1)
  (width, height, reach_x, reach_y) = each((520, 30, 5, 2), (540, 3, 265, 1))
  check_against_plain(
    speckled(width, height, 3, edit rng),
    sparse_blur(reach_x, reach_y, edit rng),
    2,
  )
}

test "rounds have the plain version's bits in wide photos and tall ones" {
  set_time_limit(120s)
  var rng = random.new(1)
  (width, height, channels) = each((3, 70, 1), (512, 2, 3), (1540, 5, 1))
  photo = scenes.picture(width, height, (_, _, _) => rng.below(65536), channels, 65535)
  check_against_plain(photo, blur.streak(4.0, each(30.0, 120.0), roomy), 3)
}

test "rounds have the plain version's bits under the deepest indents, near the end of a strip" {
  set_time_limit(120s)
  var rng = random.new(1)
  photo = scenes.picture(each(33, 513), 5, (_, _, _) => rng.below(256), 3)

  // Going down, the light jumps as far as it can, one way and then the other.
  lit = [(-16, -2), (16, -1), (-16, 1)]
  shape = blur.of_light(16, 2, roomy, (dx, dy) => F64(Int(lit.has((dx, dy)))))
  expect Layout(photo, shape, 1).lead() == 2 * sliding.block
  check_against_plain(photo, shape, each(1, 2))
}

test "the ringing around a star stops at black" {
  photo = scenes.picture(15, 1, (x, _, _) => if 5 <= x <= 9 { 40 } else { 0 })
  var guess = Guess(photo, blur.streak(5.0, 0.0, roomy), 1)
  for _ in 0..100 {
    _ = guess.advance()
    expect guess.light.all(value => value >= 0.0)
  }

  expect guess.finish().samples() == [0, 0, 0, 0, 0, 0, 0, 200, 0, 0, 0, 0, 0, 0, 0]
}

test "a flat picture stays flat, right up to its edges" {
  photo = scenes.picture(9, 9, (_, _, channel) => [0, 1000, 65535][channel], 3, 65535)
  var guess = Guess(photo, blur.disk(5.0, roomy), 1)
  for _ in 0..5 { expect guess.advance() < 0.05 }

  expect guess.finish().samples() == photo.samples()
}

test "ripples that cross a black sky don't fade into subnormal floats" {
  set_time_limit(120s)
  photo = scenes.picture(96, 1, (x, _, _) => if x < 5 { 255 } else { 0 })
  var guess = Guess(photo, blur.streak(each(3.1, 5.0, 5.2), 0.0, roomy), 1)
  for _ in 0..300 {
    _ = guess.advance()
    expect guess.light.all(value => value == 0.0 or value >= F32.smallest_normal())
  }
}
