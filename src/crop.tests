import random
import ./rounds
import ./scenes { picture, roomy }

fn shape(crop: Picture, frame: blur.Frame) -> Blur { shape_and_flaws(crop, frame).0 }

// A shake with a hook in it, which isn't its own mirror image. Its light adds up to 400.
table hook(dx: Int, dy: Int) -> Int {
  -2 | 0  => 50
  -1 | 0  => 50
  0  | 0  => 150
  1  | 0  => 100
  1  | -1 => 50
  _  | _  => 0
}

fn hook_blur() -> Blur { blur.of_light(2, 1, roomy, (dx, dy) => F64(hook(dx, dy))) }

test "the shape is the same wherever it's cropped, and whatever is behind it" {
  (left, top) = each((3, 2), (7, 6))
  (background, channels) = each((0, 1), (60, 3))
  crop = picture(10, 8, (x, y, _) => background + hook(x - left, y - top), channels)
  expect shape(crop, roomy) == hook_blur()
}

test "noise in the crop hardly changes the shape" {
  var rng = random.new(each(0..10))
  background = each(0.0, 20.0)
  crop = picture(21, 21, (x, y, _) => {
    (background + F64(hook(x - 10, y - 10)) + 2.0 * rng.normal()).round().to_int_clamped(0, 255)
  })

  found = shape(crop, roomy)
  expect found.reach_x <= 4 and found.reach_y <= 4
  for dy in -4..=4 {
    for dx in -4..=4 {
      expect found.weight(dx, dy).is_near(F32(hook(dx, dy)) / 400.0, 0.025)
    }
  }
}

// A background's level and its noise's deviation. The first two are a night sky that's cut off at
// black, and in the last the noise is finer than a level. Most of their pixels show none of it.
const hidden_noises: List<(F64, F64)> = [(-4.0, 3.0), (-6.0, 4.0), (15.0, 0.4)]

test "noise that most pixels don't show isn't taken for light" {
  var rng = random.new(each(0..5))
  (background, deviation) = hidden_noises[each(0..hidden_noises.size)]
  sky = List.filled_by(31 * 31, _ => background + deviation * rng.normal())
  blank = picture(31, 31, (x, y, _) => sky[y * 31 + x].round().to_int_clamped(0, 255))
  expect shape(blank, roomy) fails NoLight {}

  // The hook's peak is 15 deviations.
  lit = picture(31, 31, (x, y, _) => {
    light = deviation * F64(hook(x - 15, y - 15)) / 10.0
    (sky[y * 31 + x] + light).round().to_int_clamped(0, 255)
  })

  found = shape(lit, roomy)
  expect found.reach_x <= 4 and found.reach_y <= 4
}

test "specks that the rim has too are never light, however few or bright they are" (seed: u32) {
  var rng = random.new(seed)
  (width, height) = (19 + rng.below(8), 19 + rng.below(8))
  (background, faintest, share) = (rng.below(2) * 99, 1 + rng.below(100), 0.2 * rng.float())

  // Two corners always have a speck, and the middle is left clear for the light.
  sky = List.filled_by(width * height, i => {
    is_clear = (i % width - 9).abs() <= 3 and (i / width - 9).abs() <= 2
    is_speck = i == 0 or i == width * height - 1 or (not is_clear and rng.chance(share))
    background + if is_speck { faintest + rng.below(faintest + 1) } else { 0 }
  })

  channels = 1 + 2 * rng.below(2)
  blank = picture(width, height, (x, y, _) => sky[y * width + x], channels, 65535)
  expect shape(blank, roomy) fails NoLight {}

  // The hook's dimmest cells are just over twice as high as the brightest speck can be.
  lit = picture(width, height, (x, y, _) => {
    sky[y * width + x] + hook(x - 9, y - 9) / 50 * (4 * faintest + 1)
  }, channels, 65535)

  expect shape(lit, roomy) == hook_blur()
}

test "light that runs into a clean rim isn't taken for noise" {
  (left, top) = each((2, 4), (7, 4), (4, 1), (4, 8), (2, 8))
  background = each(0, 60)
  expect shape(picture(9, 9, (x, y, _) => background + hook(x - left, y - top)), roomy)
    == hook_blur()
}

test "a dim tail and a second bright spot count, and a dim speck doesn't" {
  row = [0, 4, 0, 0, 95, 5, 0, 100, 0]
  crop = picture(9, 3, (x, y, _) => if y == 1 { row[x] } else { 0 })
  expect shape(crop, roomy)
    == blur.of_light(2, 0, roomy, (dx, _) => [95.0, 5.0, 0.0, 100.0, 0.0][dx + 2])
}

test "one lit pixel is a single-point blur, wherever it is" {
  (size, lit) = each((1, (0, 0)), (2, (1, 0)), (3, (0, 0)), (5, (2, 2)), (5, (4, 1)))
  crop = picture(size, size, (x, y, _) => if (x, y) == lit { 37 } else { 0 })
  expect shape(crop, roomy) == blur.disk(1.0, roomy)
}

test "one pixel that's brighter than a flat background is a single point, at any depth" (
  seed: u32,
) {
  var rng = random.new(seed)
  (width, height, white) = (3 + rng.below(9), 3 + rng.below(9), [1, 255, 65535][rng.below(3)])
  background = rng.below(white)
  level = background + 1 + rng.below(white - background)
  lit = (rng.below(width), rng.below(height))
  crop = picture(
    width,
    height,
    (x, y, _) => if (x, y) == lit { level } else { background },
    1 + 2 * rng.below(2),
    white,
  )

  expect shape(crop, blur.Frame { width: 1, height: 1 }).is_point()
}

// Finding the light isn't proved, and a blur checks as it's made that its light is in range.
test "any crop gives a blur or is refused, without a crash" (seed: u32) {
  var rng = random.new(seed)
  (width, height, white) = (1 + rng.below(9), 1 + rng.below(9), [1, 255, 65535][rng.below(3)])
  (lit_share, is_burnt_out) = (rng.float(), rng.chance(0.5))
  crop = picture(width, height, (_, _, _) => {
    if not rng.chance(lit_share) { 0 } else if is_burnt_out { white } else { rng.below(white + 1) }
  }, 1 + 2 * rng.below(2), white)

  found = shape(crop, roomy) catch NoLight(_) { return }
  expect found.reach_x < width and found.reach_y < height
}

test "the brightest crop and the dimmest one both give a blur" {
  (level, channels) = each((65535, 3), (1, 1))
  crop = picture(3, 1, (_, _, _) => level, channels, 65535)
  expect shape(crop, roomy) == blur.streak(3.0, 0.0, roomy)
}

// A crop whose middle row has these levels above a background of 20.
fn flaws_of(row: [Int], height: Int = 3) -> List<Flaw> {
  crop = picture(row.size, height, (x, y, _) => 20 + if y == height / 2 { row[x] } else { 0 })
  shape_and_flaws(crop, roomy).1
}

test "light reaches the edge from exactly a tenth of the peak, and only if there's a rim" {
  expect flaws_of([10, 100, 50, 0]) == [:at_edge]
  expect flaws_of([9, 100, 50, 0]) == []
  expect flaws_of([100, 100, 100], height: 2) == []
}

test "light is burnt out at white, and a white speck that isn't light doesn't count" {
  expect flaws_of([0, 235, 50, 0]) == [:burnt_out]
  expect flaws_of([0, 234, 50, 0]) == []

  // One red speck is at white, and the rim's three dimmer ones show that it's noise.
  reds = [255, 60, 60, 60]
  crop = picture(7, 7, (x, y, channel) => {
    is_speck = y == 0 and x % 2 == 0 and channel == 0
    if is_speck { reds[x / 2] } else if y == 3 and x is 3 | 4 { 254 } else { 0 }
  }, 3)

  expect shape_and_flaws(crop, roomy).1 == []
}

// A light that wanders over a background, and may jump, fade, burn out or run into the rim.
pub fn draw_crop(edit rng: random.Rng) -> Picture {
  (width, height, channels) = (1 + rng.below(9), 1 + rng.below(9), 1 + 2 * rng.below(2))
  (white, background, grain) = ([126, 255, 4095][rng.below(3)], 9 * rng.below(2), rng.below(3))
  var samples = List.filled_by(width * height * channels, _ => background + rng.below(grain + 1))
  var x = width / 2, y = height / 2
  for _ in 0..1 + rng.below(7) {
    level = [4, 9, 10, 11, 100, 100, white - 1 - background, white - background][rng.below(8)]
    samples[(y * width + x) * channels + rng.below(channels)] = background + level
    stride = if rng.chance(0.2) { 2 } else { 1 }
    x = (x + stride * (rng.below(3) - 1)).floor_mod(width)
    y = (y + stride * (rng.below(3) - 1)).floor_mod(height)
  }

  picture(width, height, (at_x, at_y, channel) => {
    samples[(at_y * width + at_x) * channels + channel]
  }, channels, white)
}

// The warnings as README.md defines them. The light is read back from the blur's weights, where
// the first of the heaviest is the first of the crop's brightest pixels.
pub fn plain_flaws(crop: Picture, shape: Blur) -> List<Text> {
  (width, height, samples) = (crop.width, crop.height, crop.samples())
  brightness = List.filled_by(width * height, i => {
    samples.chunk(i, crop.channels).sum(sample => Int(sample))
  })

  var cells = List<(Int, Int)>()
  for dy in -shape.reach_y..=shape.reach_y {
    for dx in -shape.reach_x..=shape.reach_x {
      if shape.weight(dx, dy) > 0.0 { cells.push((dx, dy)) }
    }
  }

  peak = brightness.find_max_by(value => value) else panic("a crop has a pixel")
  heaviest = cells.max_by(((dx, dy)) => shape.weight(dx, dy)) else panic("a blur has light")
  light = cells.map(((dx, dy)) => peak + (dy - heaviest.1) * width + dx - heaviest.0)

  var rim = List<Int>()
  for i in 0..width * height {
    is_inside = 0 < i % width < width - 1 and 0 < i / width < height - 1
    if width >= 3 and height >= 3 and not is_inside { rim.push(i) }
  }

  background = rim.map(i => brightness[i]).sorted().get(rim.size / 2) else 0
  var joined = cells.first_items(1).map(cell => cell)
  for _ in cells {
    joined =
      cells.filter(((x, y)) => joined.any(((a, b)) => max((x - a).abs(), (y - b).abs()) <= 1))
  }

  var flaws = List<Text>()
  if light.any(i => samples.chunk(i, crop.channels).has(crop.white)) { flaws.push("is burnt out") }

  if light.any(i => {
    rim.has(i) and F64(brightness[i] - background) >= F64(brightness[peak] - background) / 10.0
  }) {
    flaws.push("reaches the edge")
  }

  if joined.size < cells.size { flaws.push("is in separate pieces") }
  if cells.size == 1 { flaws.push("is a single pixel") }
  flaws
}

// The command's own test of this is too slow for the rarer cases to be drawn.
test "any crop has just the flaws that the plain version finds" (seed: u32) {
  var rng = random.new(seed)
  for _ in 0..10 {
    light = draw_crop(edit rng)
    (shape, flaws) = shape_and_flaws(light, roomy) catch NoLight(_) { continue }
    expect flaws.map(flaw => "{flaw.message}") == plain_flaws(light, shape)
  }
}

test "a crop with no point of light is refused" {
  var rng = random.new(1)
  expect shape(picture(1, 1, (_, _, _) => 0), roomy) fails NoLight {}
  expect shape(picture(5, 5, (_, _, _) => 255), roomy) fails NoLight {}
  expect shape(picture(9, 9, (_, _, _) => 100 + rng.below(20)), roomy) fails NoLight {}
}

test "a lopsided shake is undone from its crop, and the label stays in place" {
  set_time_limit(120s)
  photo = scenes.smeared_label(hook_blur(), 1.0)
  found = shape(picture(9, 9, (x, y, _) => 10 + hook(x - 5, y - 3)), roomy)
  expect found == hook_blur()

  repaired = rounds.repair(photo, found, 1.05, 100)
  expect repaired.ending == :fits
  expect scenes.distance_from_label(repaired.picture.samples())
    < scenes.distance_from_label(photo.samples()) / 2.0
}
