// The shape of a blur: where the light that belongs to one pixel lands.
part proofs/blur

import ./netpbm { Side }

// A grid of weights. Its middle cell is the pixel itself, and y runs down.
pub type Blur { pub readonly reach_x: Size, pub readonly reach_y: Size, weights: List<F32> }
  where weights.size == (2 * reach_x + 1) * (2 * reach_y + 1)
  claim are_shares(@weights)

// No weight is negative or NaN, and they add up to 1 but for rounding. A lone one is exactly 1.
spec fn are_shares(weights: [F32]) -> Bool {
  (every weight in weights { 0.0 <= weight <= 1.0 })
    and (sum_of(weights, weights.size) - 1.0).abs() <= 2e-7 + F64(weights.size) * 2e-15
    and (weights.size != 1 or weights[0] == 1.0)
}

spec fn sum_of(weights: [F32], count: Int) -> F64 {
  require count <= weights.size
  decreases count

  if count <= 0 { 0.0 } else { sum_of(weights, count - 1) + F64(weights[count - 1]) }
}

// How bright a cell is before it's scaled. The brightest is a crop's, with three channels of
// 65,535.
pub type Amount = F64 where 0.0 <= it <= 1e6

// The size of the photo, in pixels. A blur has to fit inside it.
pub data Frame { width: Side, height: Side }

pub type TooLarge {}

pub type Length = F64 where it > 0.0, "must be above 0"

pub fn Blur.width(self) -> Int { 2 * @reach_x + 1 }
pub fn Blur.height(self) -> Int { 2 * @reach_y + 1 }

pub spec fn Blur.fits(self, frame: Frame) -> Bool {
  2 * @reach_x + 1 <= frame.width and 2 * @reach_y + 1 <= frame.height
}

pub fn Blur.is_point(self) -> Bool { @reach_x == 0 and @reach_y == 0 }

// The share of a pixel's light that lands dx to the right of it and dy below it.
pub fn Blur.weight(self, dx: Int, dy: Int) -> F32 {
  claim 0.0 <= result <= 1.0
  claim if @is_point() and dx == 0 and dy == 0 { result == 1.0 }
  claim result == 0.0 or (-@reach_x <= dx <= @reach_x and -@reach_y <= dy <= @reach_y)

  if not (-@reach_x <= dx <= @reach_x and -@reach_y <= dy <= @reach_y) { return 0.0 }
  @weights[(dy + @reach_y) * @width() + dx + @reach_x]
}

// Scales `light(dx, dy)` so that it adds up to 1. It mustn't be 0 everywhere.
pub fn of_light(reach_x: Int, reach_y: Int, frame: Frame, light: fn(Int, Int) -> Amount) -> Blur {
  claim if succeeds {
    result.reach_x == reach_x and result.reach_y == reach_y and result.fits(frame)
  }

  claim fails == (2 * reach_x + 1 > frame.width or 2 * reach_y + 1 > frame.height)

  if reach_x > (frame.width - 1) / 2 or reach_y > (frame.height - 1) / 2 { fail TooLarge {} }

  var amounts = List<Amount>()
  for dy in -reach_y..=reach_y {
    for dx in -reach_x..=reach_x { amounts.push(light(dx, dy)) }
  }

  Blur { reach_x, reach_y, weights: shares_of(amounts) }
}

fn shares_of(amounts: [Amount]) -> List<F32> {
  claim result.size == amounts.size and are_shares(result)

  var total = 0.0
  for i, amount in amounts {
    invariant identical(total, total_of(amounts, i))

    total += amount
  }

  if not (total >= 1e-9) { panic("a blur has some light") }
  weights = amounts.map(amount => F32(amount / total))
  proof shares_add_up(amounts, weights, total, amounts.size)
  proof whole_share(sum_of(weights, weights.size), total, weights.size)
  prove if amounts.size == 1 { total == amounts[0] and total_of(amounts, 0) == 0.0 }
  weights
}

// A straight shake, at an angle that runs counterclockwise from the horizontal.
pub fn streak(length: Length, degrees: F64, frame: Frame) -> Blur {
  claim if succeeds { result.fits(frame) }
  claim if length <= 1.0 { succeeds and result.is_point() }

  // The light never leaves its own pixel, whichever way it goes.
  if length <= 1.0 { return disk(length, frame) }

  angle = degrees.floor_mod(180.0).to_radians()
  (right, down) = (angle.cos(), -angle.sin())
  is_steep = down.abs() > right.abs()
  (major, minor) = if is_steep { (down, right) } else { (right, down) }

  // Rounding makes 90 degrees exactly upright, though its cosine isn't exactly 0.
  slope = (minor / major).round_to(9)
  half = (length / 2.0 * major.abs()).round_to(9)
  steps = reach_of(half)
  drift = (F64(steps) * slope.abs()).ceil().to_int() else fail TooLarge {}

  // Each step along the major axis shares its light between the two pixels nearest the line.
  (reach_x, reach_y) = if is_steep { (drift, steps) } else { (steps, drift) }
  of_light(reach_x, reach_y, frame, (dx, dy) => {
    (along, across) = if is_steep { (F64(dy), F64(dx)) } else { (F64(dx), F64(dy)) }
    coverage(along.abs(), half) * max(1.0 - (across - along * slope).abs(), 0.0)
  })
}

// A missed focus.
pub fn disk(diameter: Length, frame: Frame) -> Blur {
  claim if succeeds { result.fits(frame) }
  claim if diameter <= 1.0 { succeeds and result.is_point() }

  radius = diameter / 2.0
  reach = reach_of(radius)
  of_light(reach, reach, frame, (dx, dy) => coverage(F64(dx).hypot(F64(dy)), radius))
}

// How much of a pixel at this distance from the middle is inside the radius.
fn coverage(distance: F64, radius: F64) -> F64 { (radius + 0.5 - distance).clamp(0.0, 1.0) }

// The distance of the last pixel that has any coverage.
fn reach_of(radius: F64) -> Int { (radius - 0.5).ceil().to_int() else fail TooLarge {} }
