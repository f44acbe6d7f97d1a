// The hot loop, which slides a blur over a buffer of floats.
//
// A buffer keeps a pixel's channels side by side, so color only changes the taps' offsets.
must only panic explicitly

part proofs/sliding

import ./blur { Blur }
import ./netpbm { Channels }

// A block is four rows of six 16-float vectors, which takes 24 of AVX-512's 32 registers. Loads are
// the bottleneck, and with four rows each load feeds up to four sums.
pub const lanes = 16
pub const vectors = 6
pub const block = lanes * vectors
pub const group = 4

// A row of a block.
pub type Sums = [[F32; lanes]; vectors]

// A place in the source, and its weight in each row of a block. `lit` has a bit for each weight
// that isn't 0. The first tap in each row of the source prefetches the place that's `upcoming`.
data Tap { offset: Size, lit: u32, weights: [F32; group], is_first: Bool, upcoming: Size = 0 }

inline fn Tap.is_lit(self, row: Int) -> Bool {
  proved require 0 <= row < group

  is_set(@lit, row)
}

inline fn is_set(lit: u32, row: Int) -> Bool {
  proved require 0 <= row < group

  lit & (u32(1) << row) != 0
}

// A thin streak does so little with each row that it would wait for the L2 cache. So rows are
// prefetched this many ahead, going on into the next block.
const lookahead = 5

// The cells of a blur that have light, so that a thin streak doesn't pay for its whole box.
// `furthest` lets a block check all of its taps' bounds at once.
pub type Stencil { taps: List<Tap>, pub readonly furthest: Size }
  where every tap in taps { tap.offset <= furthest }
  claim @furthest == 0 or any tap in @taps { tap.offset == @furthest }
  claim every tap in @taps { tap.upcoming <= 3 << 54 }

// In a source whose rows are `stride` apart, no tap is to the right of this column.
pub spec fn Stencil.stays_left_of(self, column: Int, stride: Int) -> Bool {
  stride > 0 and every tap in @taps { tap.offset % stride <= column }
}

// `spread` sends light where the blur does. `gather` collects it from there, as the mirror image.
pub type Direction = spread | gather

// How far each row of a group is indented in its buffer, in floats.
pub type Indents = [Size; group]

pub fn deepest(indents: Indents) -> Size {
  claim every row in 0..group { indents[row] <= result }
  claim any row in 0..group { indents[row] == result }

  indents.max() else 0
}

// Sums only share a load where their blurs overlap, which for a slanted streak is hardly anywhere.
// These indents shear a block, so that its rows follow the streak.
pub fn indents_for(shape: Blur, channels: Channels) -> Indents {
  claim every row in 0..group { result[row] <= 2 * block and result[row] % channels == 0 }
  claim if shape.is_point() {
    every row in 0..group { result[row] == 0 }
  }

  var drifts = [0; group]
  for down in 1..group { drifts[down] = drift(shape, down) }
  rightmost = drifts.max() else 0
  var indents: Indents = [0; group]
  for row in 0..group { indents[row] = (rightmost - drifts[row]) * channels }
  indents
}

// Indents cost memory, and a flatter streak has too few rows to gain much from them.
const max_drift = 32

// How far to the right a copy of the blur that's `down` rows lower overlaps it the most.
fn drift(shape: Blur, down: Int) -> Int {
  proved require 0 <= down < group
  claim result.abs() <= min(2 * shape.reach_x, max_drift)

  var best = 0, most = 0
  for distance in 0..=min(2 * shape.reach_x, max_drift) {
    for right in [distance, -distance] {
      var shared = 0
      for dy in -shape.reach_y..shape.reach_y + 1 - down {
        invariant 0 <= shared <= (dy + shape.reach_y) * shape.width()

        for dx in -shape.reach_x..shape.reach_x + 1 {
          shared += Int(shape.weight(dx, dy) > 0.0 and shape.weight(dx + right, dy + down) > 0.0)
        }
      }

      if shared > most { (best, most) = (right, shared) }
    }
  }

  best
}

// The box of a block's first sum has its corner at row `top` of the source, `left` floats in.
pub fn Stencil.new(
  shape: Blur,
  direction: Direction,
  channels: Channels,
  stride: Size,
  indents: Indents,
  top: Size = 0,
  left: Size = 0,
) -> Stencil {
  spec last_row = top + 2 * shape.reach_y + group - 1
  spec last_column = left + deepest(indents) + 2 * shape.reach_x * channels
  proved require every row in 0..group { indents[row] % channels == 0 }
  proved require deepest(indents) <= stride, last_column <= 1 << 48
  proved require stride >= 1, (top + shape.height() + group) * stride <= 1 << 52
  claim result.furthest <= last_row * stride + last_column
  claim if left >= deepest(indents) and last_column < stride {
    result.stays_left_of(last_column, stride)
  }

  claim result.reads_up_to(last_column, stride, indents)
  spec is_copy = shape.is_point() and top == 0 and last_column == 0
  claim if is_copy { result.copies(stride) }

  sign = match direction {
    :spread => -1
    :gather => 1
  }

  var taps = List<Tap>(), row_ends = List<Size>()
  for y in 0..shape.height() + group - 1 {
    invariant not is_copy or are_copies(taps, y, stride)
    invariant taps.size == 0 or row_ends.size > 0
    invariant every end in row_ends { end <= 1 << 53 }
    invariant every tap in taps {
      is_placed(tap, last_row, last_column, stride, left >= deepest(indents))
        and tap.reads_up_to(last_column, stride, indents)
    }

    first = taps.size
    start = (top + y) * stride + indents[(top + y) % group] + left
    for x in -deepest(indents)..shape.width() * channels by channels {
      invariant not is_copy or are_copies(taps, y + Int(x > 0), stride)
      invariant x % channels == 0 and taps.size >= first
      invariant every tap in taps {
        is_placed(tap, last_row, last_column, stride, left >= deepest(indents))
          and tap.reads_up_to(last_column, stride, indents)
      }

      (lit, weights) = weights_at(shape, sign, channels, indents, x, y)
      prove if is_copy { x == 0 and lit == u32(1) << y and weights[y] == 1.0 }
      if lit != 0 {
        prove top + y > 0 or x + indents[0] >= 0
        prove x <= 2 * shape.reach_x * channels
        proof mul_monotonic(top + y, last_row, stride)
        proof remainder_in_row(top + y, stride, indents[(top + y) % group] + left + x)
        taps.push(Tap { offset: start + x, lit, weights, is_first: taps.size == first })
        prove taps[taps.size - 1].reads_up_to(last_column, stride, indents) by {
          prove every row in 0..group {
            not is_set(lit, row)
              or last_column >= stride
              or (start + x + indents[row]) % stride <= last_column
          } by {
            remainder_in_row(top + y, stride, indents[(top + y) % group] + left + x + indents[row])
          }
        }
      }
    }

    // The last block has read up to here, so the cache lines after it are the new ones.
    if taps.size > first { row_ends.push(taps[taps.size - 1].offset + lanes - 1) }
  }

  var later = lookahead
  for i in 0..taps.size {
    invariant 0 <= later <= lookahead + i

    if not taps[i].is_first { continue }
    taps[i].upcoming = later / row_ends.size * block + row_ends[later % row_ends.size]
    later += 1
  }

  Stencil { taps, furthest: taps.map(tap => tap.offset).max() else 0 }
}

// The weight that each row of a block gives to the source's row y and column x, and which are lit.
fn weights_at(
  shape: Blur,
  sign: Int,
  channels: Channels,
  indents: Indents,
  x: Int,
  y: Size,
) -> (u32, [F32; group]) {
  proved require sign == 1 or sign == -1, -(1 << 50) <= x <= 1 << 50
  claim result.0 < 16 and (result.0 == 0) == every row in 0..group { not is_set(result.0, row) }
  claim every row in 0..group {
    (dx, dy) = ((x + indents[row]) / channels - shape.reach_x, y - row - shape.reach_y)
    identical(result.1[row], shape.weight(sign * dx, sign * dy))
      and is_set(result.0, row) == (result.1[row] > 0.0)
  }

  var lit: u32 = 0, weights = [F32(0); group]
  for row in 0..group {
    (dx, dy) = ((x + indents[row]) / channels - shape.reach_x, y - row - shape.reach_y)
    weights[row] = shape.weight(sign * dx, sign * dy)
    if weights[row] > 0.0 { lit |= u32(1) << row }
  }

  (lit, weights)
}

// Each row of a block reads from its own place to at most `column` floats to the right of it.
pub spec fn Stencil.reads_up_to(self, column: Int, stride: Int, indents: Indents) -> Bool {
  every tap in @taps { tap.reads_up_to(column, stride, indents) }
}

spec fn Tap.reads_up_to(self, column: Int, stride: Int, indents: Indents) -> Bool {
  stride > 0 and every row in 0..group {
    not is_set(@lit, row) or column >= stride or (@offset + indents[row]) % stride <= column
  }
}

spec fn is_placed(tap: Tap, row: Int, column: Int, stride: Int, is_clear_of_left: Bool) -> Bool {
  stride > 0
    and tap.offset <= row * stride + column
    and tap.upcoming <= 3 << 54
    and (if is_clear_of_left and column < stride { tap.offset % stride <= column })
}

// Moves the stencil down by a group, in a source of `rows` rows whose end joins its start.
pub fn Stencil.turn(edit self, rows: Size, stride: Size) {
  proved require group <= rows, stride >= 1, @furthest < rows * stride <= 1 << 52
  claim @furthest < rows * stride
  claim every column: Int {
    if (old self).stays_left_of(column, stride) { @stays_left_of(column, stride) }
  }

  (distance, size) = (group * stride, rows * stride)
  var furthest: Size = 0
  for i in 0..@taps.size {
    invariant @taps.size == (old @taps).size and furthest < size
    invariant every k in 0..@taps.size { @taps[k].upcoming <= 3 << 54 }
    invariant every k in 0..i {
      @taps[k].offset <= furthest and @taps[k].offset % stride == (old @taps)[k].offset % stride
    }

    invariant furthest == 0 or any k in 0..i { @taps[k].offset == furthest }

    @taps[i].offset = wrapped(@taps[i].offset + distance, size)
    @taps[i].upcoming = wrapped(@taps[i].upcoming + distance, size)
    furthest = max(furthest, @taps[i].offset)
  }

  @furthest = furthest
}

fn wrapped(place: Size, size: Size) -> Size {
  if place < size { place } else { place - size }
}

// A block of sums, which are indented like the source. Each sum takes its taps in the blur's order,
// row by row, which fixes its rounding.
pub inline fn Stencil.sums(self, source: [F32]) -> [Sums; group] {
  require @furthest + block <= source.size
  claim every row in 0..group, v in 0..vectors, k in 0..lanes {
    identical(result[row][v][k], @sum(source, row, v * lanes + k))
  }

  sums_on_this_processor(@taps, source)
}

// Sum i of a row of the block at the start of the source, or as far past that as i says.
pub spec fn Stencil.sum(self, source: [F32], row: Int, i: Int) -> F32 {
  require 0 <= row < group

  sum_of(@taps, @taps.size, source, row, i)
}

spec fn are_inside(taps: [Tap], source: [F32]) -> Bool {
  every tap in taps { tap.offset + block <= source.size }
}

// Sum i of a row, after the first `count` taps.
spec fn sum_of(taps: [Tap], count: Int, source: [F32], row: Int, i: Int) -> F32 {
  require count <= taps.size, 0 <= row < group
  decreases count

  if count <= 0 { return 0.0 }
  (tap, before) = (taps[count - 1], sum_of(taps, count - 1, source, row, i))
  value = source.get(tap.offset + i) else 0.0
  if tap.is_lit(row) { value.mul_add(tap.weights[row], before) } else { before }
}

inline fn sums_on_this_processor(taps: [Tap], source: [F32]) -> [Sums; group] {
  proved require are_inside(taps, source)

  // Every processor gets the same bits.
  claim same as wide_sums

  if has_avx512() { wide_sums(taps, source) } else { narrow_sums(taps, source) }
}

inline fn wide_sums(taps: [Tap], source: [F32]) -> [Sums; group] {
  proved require are_inside(taps, source)
  claim every row in 0..group, v in 0..vectors, k in 0..lanes {
    identical(result[row][v][k], sum_of(taps, taps.size, source, row, v * lanes + k))
  }

  var sums = [[[F32(0); lanes]; vectors]; group]
  for n, tap in taps {
    invariant every row in 0..group, v in 0..vectors, k in 0..lanes {
      identical(sums[row][v][k], sum_of(taps, n, source, row, v * lanes + k))
    }

    if tap.is_first {
      for v in 0..vectors { source.prefetch(tap.upcoming + v * lanes) }
    }

    add_tap(tap, source[tap.offset..tap.offset + block], edit sums)
  }

  sums
}

// AVX2 has 16 registers of 8 floats, which only hold the sums of a quarter of a block.
const quarter = block / 4
type Quarter = [[F32; 8]; 3]

inline fn narrow_sums(taps: [Tap], source: [F32]) -> [Sums; group] {
  proved require are_inside(taps, source)
  claim every row in 0..group, v in 0..vectors, k in 0..lanes {
    identical(result[row][v][k], sum_of(taps, taps.size, source, row, v * lanes + k))
  }

  a = quarter_sums(taps, source, 0)
  b = quarter_sums(taps, source, quarter)
  c = quarter_sums(taps, source, 2 * quarter)
  d = quarter_sums(taps, source, 3 * quarter)
  [
    joined([a[0], b[0], c[0], d[0]]),
    joined([a[1], b[1], c[1], d[1]]),
    joined([a[2], b[2], c[2], d[2]]),
    joined([a[3], b[3], c[3], d[3]]),
  ]
}

inline fn joined(quarters: [Quarter; 4]) -> Sums {
  claim every v in 0..vectors, k in 0..lanes {
    identical(result[v][k], quarters[(2 * v + k / 8) / 3][(2 * v + k / 8) % 3][k % 8])
  }

  var sums = [[F32(0); lanes]; vectors]
  for v in 0..vectors {
    for k in 0..8 { sums[v][k] = quarters[2 * v / 3][2 * v % 3][k] }
    for k in 0..8 {
      sums[v][8 + k] = quarters[(2 * v + 1) / 3][(2 * v + 1) % 3][k]
    }
  }

  sums
}

inline fn quarter_sums(taps: [Tap], source: [F32], at: Size) -> [Quarter; group] {
  proved require are_inside(taps, source), at + quarter <= block
  claim every row in 0..group, v in 0..3, k in 0..8 {
    identical(result[row][v][k], sum_of(taps, taps.size, source, row, at + v * 8 + k))
  }

  var sums = [[[F32(0); 8]; 3]; group]
  for n, tap in taps {
    invariant every row in 0..group, v in 0..3, k in 0..8 {
      identical(sums[row][v][k], sum_of(taps, n, source, row, at + v * 8 + k))
    }

    add_tap(tap, source[tap.offset + at..tap.offset + at + quarter], edit sums)
  }

  sums
}

inline fn add_tap<width, count>(
  tap: Tap,
  source: [F32],
  edit sums: [[[F32; width]; count]; group],
) {
  proved require source.size == count * width
  claim every row in 0..group, v in 0..count, k in 0..width {
    identical(
      sums[row][v][k],
      if tap.is_lit(row) {
        source[v * width + k].mul_add(tap.weights[row], (old sums)[row][v][k])
      } else {
        (old sums)[row][v][k]
      },
    )
  }

  var values = [[F32(0); width]; count]
  for v in 0..count {
    for k in 0..width { values[v][k] = source[v * width + k] }
  }

  // These branches repeat in every block, so they're predicted and cost less than a weight of 0.
  for row in 0..group {
    if tap.is_lit(row) { add_scaled(values, tap.weights[row], edit sums[row]) }
  }
}

inline fn add_scaled<width, count>(
  values: [[F32; width]; count],
  weight: F32,
  edit sums: [[F32; width]; count],
) {
  claim every v in 0..count, k in 0..width {
    identical(sums[v][k], values[v][k].mul_add(weight, (old sums)[v][k]))
  }

  for v in 0..count {
    for k in 0..width { sums[v][k] = values[v][k].mul_add(weight, sums[v][k]) }
  }
}

pub inline fn store(sums: Sums, edit cells: [F32]) {
  require cells.size == block
  claim every i in 0..block { identical(cells[i], sums[i / lanes][i % lanes]) }

  for v in 0..vectors {
    for k in 0..lanes { cells[v * lanes + k] = sums[v][k] }
  }
}
