// The hot loop, which slides a blur over a plane of floats.
//
// A plane keeps a pixel's channels side by side, so color only changes the taps' offsets.
import ./blur { Blur }

// A block is four rows of six 16-float vectors, which takes 24 of AVX-512's 32 registers. Loads are
// the bottleneck, and with four rows each load feeds up to four sums.
pub const lanes = 16
pub const vectors = 6
pub const block = lanes * vectors
pub const group = 4

// A row of a block.
pub type Sums = [[F32; lanes]; vectors]

// A place in the source, and its weight in each row of a block. `lit` has a bit for each weight
// that isn't 0.
data Tap { offset: Size, lit: u32, weights: [F32; group] }

// The cells of a blur that have light, so that a thin streak doesn't pay for its whole box.
pub type Stencil { taps: List<Tap> }

// `spread` sends light where the blur does. `gather` collects it from there, as the mirror image.
pub type Direction = spread | gather

pub fn Stencil.new(shape: Blur, direction: Direction, channels: Size, stride: Size) -> Stencil {
  sign = match direction {
    :spread => -1
    :gather => 1
  }

  var taps = List<Tap>()
  for y in 0..shape.height() + group - 1 {
    for x in 0..shape.width() {
      var tap = Tap { offset: y * stride + x * channels, lit: 0, weights: [0.0; group] }
      for row in 0..group {
        tap.weights[row] =
          shape.weight(sign * (x - shape.reach_x), sign * (y - row - shape.reach_y))
        if tap.weights[row] > 0.0 { tap.lit |= u32(1) << row }
      }

      if tap.lit != 0 { taps.push(tap) }
    }
  }

  Stencil { taps }
}

// Moves the stencil on by `distance` floats, in a source of `size` floats whose end joins its
// start.
pub fn Stencil.turn(edit self, distance: Size, size: Size) {
  for edit tap in @taps {
    moved = tap.offset + distance
    tap.offset = if moved < size { moved } else { moved - size }
  }
}

// Sum i of row y is that of the blur's box, when its top left corner is at
// `source[y * stride + i]`. Each sum takes its taps in the blur's order, row by row, which fixes
// its rounding.
pub inline fn Stencil.sums(self, source: [F32]) -> [Sums; group] {
  var sums = [[[F32(0); lanes]; vectors]; group]
  for tap in @taps {
    window = source[tap.offset..tap.offset + block]
    var values = [[F32(0); lanes]; vectors]
    for v in 0..vectors {
      for k in 0..lanes { values[v][k] = window[v * lanes + k] }
    }

    // These branches repeat in every block, so they're predicted and cost less than a weight of 0.
    for row in 0..group {
      if tap.lit & (u32(1) << row) != 0 {
        for v in 0..vectors {
          for k in 0..lanes {
            sums[row][v][k] = values[v][k].mul_add(tap.weights[row], sums[row][v][k])
          }
        }
      }
    }
  }

  sums
}

pub inline fn store(sums: Sums, edit cells: [F32]) {
  require cells.size == block

  for v in 0..vectors {
    for k in 0..lanes { cells[v * lanes + k] = sums[v][k] }
  }
}
