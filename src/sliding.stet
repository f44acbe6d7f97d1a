// The hot loop, which slides a blur over a plane of floats.
//
// A plane keeps a pixel's channels side by side, so color only changes the taps' offsets.
import ./blur { Blur }

// A block is two rows of three 16-float vectors, which takes 12 of AVX2's 16 registers. Loads are
// the bottleneck, and with two rows each load feeds two sums.
const lanes = 16
const vectors = 3
const block = lanes * vectors

// Going down a strip of columns at a time keeps a tall blur's rows in the cache.
const strip = 32 * block

// A place in the source, and its weights in the two rows of a block.
data Tap { offset: Size, upper: F32, lower: F32 }

// The cells of a blur that have light, so that a thin streak doesn't pay for its whole box.
pub type Stencil { stride: Size, taps: List<Tap> }

// `spread` sends light where the blur does. `gather` collects it from there, as the mirror image.
pub type Direction = spread | gather

pub fn Stencil.new(shape: Blur, direction: Direction, channels: Size, stride: Size) -> Stencil {
  sign = match direction {
    :spread => -1
    :gather => 1
  }

  var taps = List<Tap>()
  for y in 0..=shape.height() {
    for x in 0..shape.width() {
      (dx, dy) = (x - shape.reach_x, y - shape.reach_y)
      upper = shape.weight(sign * dx, sign * dy)
      lower = shape.weight(sign * dx, sign * (dy - 1))
      if upper > 0.0 or lower > 0.0 {
        taps.push(Tap { offset: y * stride + x * channels, upper, lower })
      }
    }
  }

  Stencil { stride, taps }
}

// Only whole blocks are computed, so a source needs this many more floats after those that matter.
// They have to be finite.
pub fn slack(stride: Size) -> Int { stride + block }

// Calls `visit(y, start, sums)` for pieces that cover `rows` rows of `size` sums. Sum i of row y is
// that of the blur's box, when its top left corner is at `source[y * stride + i]`.
pub fn Stencil.slide(self, source: [F32], rows: Int, size: Size, visit: fn(Int, Int, [F32])) {
  var upper = [F32(0); strip], lower = [F32(0); strip]
  for start in 0..size by strip {
    count = min(strip, size - start)
    padded = count.round_up(block)
    for y in 0..rows by 2 {
      slide_pair(source[y * @stride + start..], @taps, edit upper[..padded], edit lower[..padded])
      visit(y, start, upper[..count])
      if y + 1 < rows { visit(y + 1, start, lower[..count]) }
    }
  }
}

simd fn slide_pair(source: [F32], taps: [Tap], edit upper: [F32], edit lower: [F32]) {
  require upper.size == lower.size, upper.size % block == 0

  for at in 0..upper.size by block {
    var upper_sums = [[F32(0); lanes]; vectors], lower_sums = [[F32(0); lanes]; vectors]
    for tap in taps {
      window = source[at + tap.offset..at + tap.offset + block]
      for v in 0..vectors {
        for k in 0..lanes {
          upper_sums[v][k] = window[v * lanes + k].mul_add(tap.upper, upper_sums[v][k])
          lower_sums[v][k] = window[v * lanes + k].mul_add(tap.lower, lower_sums[v][k])
        }
      }
    }

    for v in 0..vectors {
      for k in 0..lanes { upper[at + v * lanes + k] = upper_sums[v][k] }
      for k in 0..lanes { lower[at + v * lanes + k] = lower_sums[v][k] }
    }
  }
}
