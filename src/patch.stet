// Measures the noise on a flat patch of the photo.
import ./netpbm { Picture }
import ./rectangle { Rectangle }
import ./rounds { Noise }

pub type Area = Rectangle where it.width >= 8 and it.height >= 8, "must be at least 8 by 8"

// The standard deviation of what's left once each channel's uneven lighting is taken away.
pub fn noise_of(patch: Picture) -> Noise {
  require patch.width >= 8, patch.height >= 8

  samples = patch.samples()
  var squares = 0.0
  for channel in 0..patch.channels {
    squares += squares_off_plane(patch.width, patch.height, (x, y) => {
      F64(samples[(y * patch.width + x) * patch.channels + channel])
    })
  }

  deviation = (squares / F64(patch.channels * (patch.width * patch.height - 3))).sqrt()

  // Reading it back from its digits gives the very number that stating them would.
  deviation.to_fixed(4).to_float() else panic("a deviation is finite")
}

// The sum of the squares of how far the levels are from the plane that fits them best.
fn squares_off_plane(width: Int, height: Int, level: fn(Int, Int) -> F64) -> F64 {
  // Measured from the middle of a rectangle, the mean and the two slopes don't affect each other.
  (middle_x, middle_y) = (F64(width - 1) / 2.0, F64(height - 1) / 2.0)
  var total = 0.0, moment_x = 0.0, moment_y = 0.0
  for y in 0..height {
    for x in 0..width {
      value = level(x, y)
      total += value
      moment_x += value * (F64(x) - middle_x)
      moment_y += value * (F64(y) - middle_y)
    }
  }

  pixels = F64(width * height)
  mean = total / pixels
  slope_x = moment_x / (pixels * variance_along(width))
  slope_y = moment_y / (pixels * variance_along(height))

  // To subtract the plane's squares from the levels' would lose a faint noise in the rounding.
  var squares = 0.0
  for y in 0..height {
    for x in 0..width {
      plane = mean + slope_x * (F64(x) - middle_x) + slope_y * (F64(y) - middle_y)
      squares += (level(x, y) - plane).powi(2)
    }
  }

  squares
}

// The variance of the positions 0, 1, 2 and so on, along a side of this many pixels.
fn variance_along(side: Int) -> F64 { (F64(side).powi(2) - 1.0) / 12.0 }

// Noise that's cut off at black or white measures too low.
pub fn is_cut_off(patch: Picture) -> Bool {
  claim result == any i in 0..patch.count() { patch.level(i) == 0 or patch.level(i) == patch.white }

  patch.samples().any(sample => sample == 0 or sample == patch.white)
}
