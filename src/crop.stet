// Finds a blur's shape in a crop around one smeared point of light.
import ./blur { Blur }
import ./netpbm { Picture }

pub type NoLight {}

// The signs of a poor crop, in the order that the user is told of them.
pub table Flaw | message: Str {
  burnt_out    | "is burnt out"
  at_edge      | "reaches the edge"
  in_pieces    | "is in separate pieces"
  single_pixel | "is a single pixel"
}

// What the crop's rim shows: the background's brightness, and the standard deviation of its noise.
data Background { level: Int, grain: Int }

// The pixels that go into the blur, with how far each of them and the peak is above the background.
data Smear { light: Map<(Int, Int), Int>, peak: Int, is_joined: Bool }

// A flaw may be just what the user meant, so it has no effect on the blur.
pub fn shape_and_flaws(crop: Picture, frame: blur.Frame) -> (Blur, List<Flaw>) {
  claim if succeeds { result.0.fits(frame) }

  samples = crop.samples()
  brightness = List.filled_by(crop.width * crop.height, i => {
    samples.chunk(i, crop.channels).sum(sample => Int(sample))
  })

  background = background_of(brightness, crop.width, crop.height)
  excess = brightness.map(value => value - background.level)
  smear = find_smear(excess, crop.width, crop.height, background.grain)
  light = smear.light
  if light.is_empty() { fail NoLight {} }

  // Centering the blur on its center of mass keeps the picture in place, wherever the crop was cut.
  var total = 0.0, moment_x = 0.0, moment_y = 0.0
  for (x, y), amount in light {
    total += F64(amount)
    moment_x += F64(amount) * F64(x)
    moment_y += F64(amount) * F64(y)
  }

  center_x = (moment_x / total).round().to_int() else panic("the center is inside the crop")
  center_y = (moment_y / total).round().to_int() else panic("the center is inside the crop")
  var reach_x = 0, reach_y = 0
  for (x, y), _ in light {
    reach_x = max(reach_x, (x - center_x).abs())
    reach_y = max(reach_y, (y - center_y).abs())
  }

  shape = blur.of_light(reach_x, reach_y, frame, (dx, dy) => {
    F64(light.get((center_x + dx, center_y + dy)) else 0)
  })

  (shape, Flaw.all.filter(flaw => smear.has(flaw, crop, samples)))
}

fn Smear.has(self, flaw: Flaw, crop: Picture, samples: [u16]) -> Bool {
  match flaw {
    :burnt_out => @light.any(((x, y), _) => {
      samples.chunk(y * crop.width + x, crop.channels).has(crop.white)
    })
    :at_edge => rim_of(crop.width, crop.height)
      .any(place => @light.get(place) is some(amount) and 10 * amount >= @peak)
    :in_pieces => not @is_joined
    :single_pixel => @light.size == 1
  }
}

// A crop that would be all rim has no background to measure, and is taken as it is.
fn rim_of(width: Int, height: Int) -> List<(Int, Int)> {
  if width < 3 or height < 3 { return [] }

  var rim = List<(Int, Int)>()
  for y in 0..height {
    for x in 0..width {
      if x == 0 or y == 0 or x == width - 1 or y == height - 1 { rim.push((x, y)) }
    }
  }

  rim
}

fn background_of(brightness: [Int], width: Int, height: Int) -> Background {
  rim = rim_of(width, height).map(((x, y)) => brightness[y * width + x]).sorted()
  if rim.is_empty() { return Background { level: 0, grain: 0 } }

  // The 84th percentile is one deviation above the median. Unlike the usual formula, it isn't
  // misled by a streak's end that touches the rim.
  level = rim[rim.size / 2]
  Background { level, grain: rim[rim.size * 84 / 100] - level }
}

// Starts from the pixels that are surely light, and follows them into the smear's dim fringe.
// A speck of noise that touches neither is left out.
fn find_smear(excess: [Int], width: Int, height: Int, grain: Int) -> Smear {
  peak = excess.find_max_by(amount => amount) else panic("a picture has a pixel")
  brightest = joined_to([(peak % width, peak / width)], excess, width, height, grain)

  // Noise that's cut off at black, or is finer than a level, may leave the grain at 0 and only show
  // as specks. One deviation is then 68% of the way up those on the rim.
  specks = rim_of(width, height)
    .filter(place => not brightest.has(place))
    .map(((x, y)) => excess[y * width + x])
    .filter(amount => amount > 0)
    .sorted()
  deviation = if specks.is_empty() { grain } else { max(grain, specks[specks.size * 68 / 100]) }

  var sure = List<(Int, Int)>()
  for i, amount in excess {
    if amount > 5 * deviation and 10 * amount >= excess[peak] { sure.push((i % width, i / width)) }
  }

  // If there's any light, the brightest piece is part of it.
  light = joined_to(sure, excess, width, height, grain)
  Smear { peak: excess[peak], is_joined: light.size == brightest.size, light }
}

// The light that can be reached from these places, through pixels of over twice the grain.
fn joined_to(
  take pending: List<(Int, Int)>,
  excess: [Int],
  width: Int,
  height: Int,
  grain: Int,
) -> Map<(Int, Int), Int> {
  var light = Map<(Int, Int), Int>()
  while pending.pop() is some((x, y)) {
    amount = excess[y * width + x]
    if amount <= 2 * grain or light.has((x, y)) { continue }
    light[(x, y)] = amount
    for near_y in max(y - 1, 0)..min(y + 2, height) {
      for near_x in max(x - 1, 0)..min(x + 2, width) { pending.push((near_x, near_y)) }
    }
  }

  light
}
