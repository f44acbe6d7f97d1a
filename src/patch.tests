import random
import ./scenes { picture }

test "uneven lighting isn't noise, even if each channel has its own" {
  (width, height) = each((8, 8), (9, 40), (300, 11))
  lit = picture(width, height, (x, y, c) => 65000 - (c + 1) * 37 * x + (1 - c) * 13 * y, 3, 65535)
  expect noise_of(lit) == 0.0
}

// By hand: a checkerboard has no tilt, so each pixel is 1 off the plane. That's sqrt(64 / 61).
test "the plane's three numbers are taken off the count of pixels" {
  expect noise_of(picture(8, 8, (x, y, _) => 9 + 3 * x + 2 * ((x + y) % 2))) == 1.0243
}

// By hand: that's sqrt(64 / (3 * 61)).
test "the channels' squares are pooled" {
  noisy = each(0, 1, 2)
  expect noise_of(picture(8, 8, (x, y, c) => if c == noisy { 2 * ((x + y) % 2) } else { 50 }, 3))
    == 0.5914
}

fn dot(a: [F64], b: [F64]) -> F64 {
  var total = 0.0
  for i, value in a { total += value * b[i] }
  total
}

// The noise as README.md defines it, unrounded. The plane is found by the textbook's normal
// equations, which don't rely on the patch's being a rectangle.
fn plain_noise(patch: Picture) -> F64 {
  (pixels, samples) = (patch.width * patch.height, patch.samples())
  terms = [
    List.filled(pixels, 1.0),
    List.filled_by(pixels, i => F64(i % patch.width)),
    List.filled_by(pixels, i => F64(i / patch.width)),
  ]

  var squares = 0.0
  for channel in 0..patch.channels {
    levels = List.filled_by(pixels, i => F64(samples[i * patch.channels + channel]))
    var rows = terms.map(a => terms.map(b => dot(a, b)) + [dot(a, levels)])
    for pivot in 0..3 {
      unit = rows[pivot].map(value => value / rows[pivot][pivot])
      rows = rows.map(row => List.filled_by(4, i => row[i] - row[pivot] * unit[i]))
      rows[pivot] = unit
    }

    left =
      List.filled_by(pixels, i => levels[i] - dot(rows.map(row => row[3]), terms.map(t => t[i])))
    squares += dot(left, left)
  }

  (squares / F64(patch.channels * (pixels - 3))).sqrt()
}

test "any patch's noise is the plain version's, to four places" (seed: u32) {
  var rng = random.new(seed)
  patch = scenes.draw_photo(edit rng, 8)
  noise = noise_of(patch)
  expect (noise - plain_noise(patch)).abs() <= 0.00005 + 1e-9
  expect noise == noise.round_to(4)
}

test "one sample at black or white, in any channel, is a cut-off" {
  (level, is_cut) = each((0, true), (1, false), (255, false), (999, false), (1000, true))
  odd = each((0, 0, 0), (7, 7, 2))
  patch = picture(8, 8, (x, y, c) => if (x, y, c) == odd { level } else { 500 }, 3, 1000)
  expect is_cut_off(patch) == is_cut
}
