// The hot loop, which slides a blur over a plane of floats.
//
// A plane keeps a pixel's channels side by side, so color only changes the taps' offsets.
import ./blur { Blur }

// A block is four rows of six 16-float vectors, which takes 24 of AVX-512's 32 registers. Loads are
// the bottleneck, and with four rows each load feeds up to four sums.
const lanes = 16
const vectors = 6
pub const block = lanes * vectors
pub const group = 4

// Going down a strip of columns at a time keeps a tall blur's rows in the cache.
const strip = 16 * block

// A place in the source, and its weight in each row of a block. `lit` has a bit for each weight
// that isn't 0.
data Tap { offset: Size, lit: u32, weights: [F32; group] }

// The cells of a blur that have light, so that a thin streak doesn't pay for its whole box.
pub type Stencil { stride: Size, taps: List<Tap> }

// `spread` sends light where the blur does. `gather` collects it from there, as the mirror image.
pub type Direction = spread | gather

pub fn Stencil.new(shape: Blur, direction: Direction, channels: Size, stride: Size) -> Stencil {
  sign = match direction {
    :spread => -1
    :gather => 1
  }

  var taps = List<Tap>()
  for y in 0..shape.height() + group - 1 {
    for x in 0..shape.width() {
      var tap = Tap { offset: y * stride + x * channels, lit: 0, weights: [0.0; group] }
      for row in 0..group {
        tap.weights[row] =
          shape.weight(sign * (x - shape.reach_x), sign * (y - row - shape.reach_y))
        if tap.weights[row] > 0.0 { tap.lit |= u32(1) << row }
      }

      if tap.lit != 0 { taps.push(tap) }
    }
  }

  Stencil { stride, taps }
}

// Only whole blocks are computed, so a source needs this many more floats after those that matter.
// They have to be finite.
pub fn slack(stride: Size) -> Int { (group - 1) * stride + block }

// Calls `visit(y, start, sums)` for pieces that cover `rows` rows of `size` sums. Sum i of row y is
// that of the blur's box, when its top left corner is at `source[y * stride + i]`.
pub fn Stencil.slide(self, source: [F32], rows: Int, size: Size, visit: fn(Int, Int, [F32])) {
  var sums = [F32(0); group * strip]
  for start in 0..size by strip {
    count = min(strip, size - start)
    for y in 0..rows by group {
      slide_group(source[y * @stride + start..], @taps, count, edit sums)
      for row in 0..min(group, rows - y) { visit(y + row, start, sums[row * strip..][..count]) }
    }
  }
}

simd fn slide_group(source: [F32], taps: [Tap], count: Size, edit sums: [F32]) {
  require count <= strip, sums.size == group * strip

  for at in 0..count by block {
    found = block_sums(source[at..], taps)
    for row in 0..group {
      for v in 0..vectors {
        for k in 0..lanes { sums[row * strip + at + v * lanes + k] = found[row][v][k] }
      }
    }
  }
}

// Each sum takes its taps in the blur's order, row by row, which fixes its rounding.
inline fn block_sums(source: [F32], taps: [Tap]) -> [[[F32; lanes]; vectors]; group] {
  var sums = [[[F32(0); lanes]; vectors]; group]
  for tap in taps {
    window = source[tap.offset..tap.offset + block]
    var values = [[F32(0); lanes]; vectors]
    for v in 0..vectors {
      for k in 0..lanes { values[v][k] = window[v * lanes + k] }
    }

    // These branches repeat in every block, so they're predicted and cost less than a weight of 0.
    for row in 0..group {
      if tap.lit & (u32(1) << row) != 0 {
        for v in 0..vectors {
          for k in 0..lanes {
            sums[row][v][k] = values[v][k].mul_add(tap.weights[row], sums[row][v][k])
          }
        }
      }
    }
  }

  sums
}
