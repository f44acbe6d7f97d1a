// The two sliding passes, for one group of rows in one strip.
//
// The method is least squares by gradient descent, with Nesterov's momentum and no negative light
// (FISTA). A blur's weights add up to 1, so a whole step is always stable.
must only panic explicitly

part proofs/passes

import math
import ./blur { Blur }
import ./layout { Layout, is_workable, strip }
import ./netpbm { Picture }
import ./sliding { Stencil, block, group, lanes, vectors }

// Less light than this is black. Ripples would otherwise fade into subnormal floats as they cross a
// black sky, which made a night photo seven times slower.
const faintest: F32 = 1e-6

// No pixel goes negative, or becomes NaN.
pub type Light = F32 where it >= 0.0

// What stays the same in every round.
pub type Problem { pub readonly photo: read Picture, pub readonly layout: Layout, spread: Stencil }
  claim @layout.row_size == @photo.width * @photo.channels and @layout.height == @photo.height
  claim @photo.end - @photo.start == @layout.height * @layout.row_size * @photo.depth()
  claim @spread.furthest <= @layout.furthest()
  claim @spread.reads_up_to(
    @layout.max_indent + 2 * @layout.margin_x,
    @layout.stride,
    @layout.indents,
  )

// The whole guess, as it was when the round began.
pub type Snapshot = ProofOnly<List<F32>>

pub fn snapshot(light: [F32]) -> Snapshot { proof_only(light) }

// A band may run before the ones above it, so its proof takes its own rows as it finds them.
pub fn with_rows(guess: Snapshot, top: Int, rows: [F32]) -> Snapshot {
  proved require 0 <= top <= guess.size - rows.size
  claim result.size == guess.size and every at in 0..guess.size {
    identical(result[at], if top <= at < top + rows.size { rows[at - top] } else { guess[at] })
  }

  proof_only(guess[..top] + rows + guess[top + rows.size..])
}

pub fn Problem.new(photo: Picture, shape: Blur, bands: Int) -> Problem {
  proved require is_workable(photo, shape), bands >= 1
  claim identical(result.photo, photo) and result.layout.is_for(photo, shape)
  claim if shape.is_point() { result.is_point() }

  layout = Layout(photo, shape, bands)
  Problem {
    photo,
    layout,
    spread: Stencil(shape, :spread, photo.channels, layout.stride, layout.indents),
  }
}

// The guess has the photo's first `count` samples, exactly.
pub spec fn Problem.holds_photo(self, light: [F32], count: Int) -> Bool {
  every i in 0..min(count, @photo.count()) {
    0 <= @layout.place(i) < light.size and identical(light[@layout.place(i)], F32(@photo.level(i)))
  }
}

// The photo less the blurred guess, at row y and column x.
pub spec fn Problem.miss(self, guess: [F32], y: Int, x: Int) -> F32 {
  row = y.floor_mod(group)
  @photo_minus(y, x, @spread.sum(guess, row, (y - row) * @layout.stride + @layout.indents[row] + x))
}

// The photo's sample at row y and column x, minus `blurred`. It's 0 outside the photo.
spec fn Problem.photo_minus(self, y: Int, x: Int, blurred: F32) -> F32 {
  i = y * @layout.row_size + x
  is_inside = 0 <= y < @layout.height and 0 <= x < @layout.row_size and 0 <= i < @photo.count()
  if is_inside { F32(@photo.level(i)) - blurred } else { 0.0 }
}

// The sum of the squares of row y's misses, in the strip with this number.
pub spec fn Problem.square(self, guess: [F32], y: Int, number: Int) -> F32 {
  opaque

  size = (@layout.row_size - number * strip).clamp(0, strip)
  squared(range_list(0, size).map(x => @miss(guess, y, number * strip + x)))
}

inline fn squared(misses: [F32]) -> F32 { math.dot(misses, misses) }

// The first pass blurs the guess and subtracts it from the photo, for the group at row y and the
// blocks in `start..end`. `light` begins at row y, and `residual` at `start`, with rows that are
// `stride` apart. The residual is 0 outside the photo.
pub simd fn Problem.compare(
  self,
  light: [Light],
  y: Size,
  start: Size,
  end: Size,
  edit residual: [F32],
  stride: Size,
  guess: Snapshot,
) {
  proved require y < @layout.height, y % group == 0, start <= end, (end - start) % block == 0
  proved require start == end
    or (end <= @layout.residual_size() and @layout.furthest() + end <= light.size)
  proved require start == end or (group - 1) * stride + end - start <= residual.size
  proved require end - start <= stride, @sees(light, guess, y, start - @layout.max_indent)
  spec pass = Pass { guess, y, start, earlier: old residual }
  claim @has_compared(pass, residual, Tile { stride, count: end - start })

  for at in start..end by block {
    invariant @has_compared(pass, residual, Tile { stride, count: at - start })

    spec earlier = residual
    @compare_block(light, y, at, edit residual[at - start..], stride, guess)
    proof one_more_block(self, pass, earlier, residual, stride, at)
  }
}

inline fn Problem.compare_block(
  self,
  light: [Light],
  y: Size,
  at: Size,
  edit residual: [F32],
  stride: Size,
  guess: Snapshot,
) {
  proved require y < @layout.height, y % group == 0, at + block <= @layout.residual_size()
  proved require @layout.furthest() + at + block <= light.size
  proved require block <= stride, (group - 1) * stride + block <= residual.size
  proved require @sees(light, guess, y, at - @layout.max_indent)
  spec pass = Pass { guess, y, start: at, earlier: old residual }
  claim @has_compared(pass, residual, Tile { stride, count: block })

  (raster, depth) = (@photo.raster(), @photo.depth())
  (row_size, is_whole_group) = (@layout.row_size, y + group <= @layout.height)
  (indents, max_indent) = (@layout.indents, @layout.max_indent)
  proof mul_monotonic(y, @layout.height, row_size)
  proof mul_monotonic(min(y + group, @layout.height), @layout.height, row_size)
  for row in 0..group {
    for i in 0..block by block / 3 { raster.prefetch(((y + row) * row_size + at + i) * depth) }
  }

  blurred = @spread.sums(light[at..])
  proof block_is_blurred(self, light, guess, y, at, blurred)
  if is_whole_group and max_indent <= at <= row_size - block {
    for row in 0..group {
      invariant @has_compared(pass, residual, Tile { stride, count: 0, ahead: row, more: block })

      spec earlier = residual
      bytes = raster[((y + row) * row_size + at - indents[row]) * depth..]
      subtract(bytes, depth, blurred[row], edit residual[row * stride..][..block])
      proof row_inside(
        self,
        guess,
        y + row,
        at - indents[row],
        blurred[row],
        residual[row * stride..][..block],
      )
      proof one_more_row_of_block(self, pass, earlier, residual, stride, row)
    }
  } else {
    for row in 0..group {
      invariant holds_sums(residual, stride, blurred, 0, row)
      invariant is_same_outside(old residual, residual, Tile { stride, count: block })

      sliding.store(blurred[row], edit residual[row * stride..][..block])
    }

    spec stored = Pass { ..pass, earlier: residual }
    for row in 0..group {
      invariant @has_compared(stored, residual, Tile { stride, count: 0, ahead: row, more: block })

      spec earlier = residual
      prove every i in 0..block {
        identical(residual[row * stride + i], blurred[row][i / lanes][i % lanes])
      }

      @subtract_at_edge(y + row, at - indents[row], edit residual[row * stride..][..block])
      prove every i in 0..block {
        identical(residual[row * stride + i], @miss(guess, y + row, at - indents[row] + i))
      }

      proof one_more_row_of_block(self, stored, earlier, residual, stride, row)
    }
  }
}

inline fn subtract(bytes: [u8], depth: Int, blurred: sliding.Sums, edit residual: [F32]) {
  require residual.size == block
  proved require 1 <= depth <= 2, bytes.size >= depth * block
  claim every i in 0..block {
    identical(residual[i], F32(netpbm.level_in(bytes, depth, i)) - blurred[i / lanes][i % lanes])
  }

  var misses = blurred
  if depth == 1 {
    levels = bytes[..block]
    for v in 0..vectors {
      for k in 0..lanes { misses[v][k] = F32(levels[v * lanes + k]) - blurred[v][k] }
    }
  } else {
    levels = bytes[..2 * block]
    for v in 0..vectors {
      for k in 0..lanes {
        misses[v][k] = F32(levels.load_be16(2 * (v * lanes + k))) - blurred[v][k]
      }
    }
  }

  sliding.store(misses, edit residual)
}

// Turns the blurred guess in `row`, which begins at the photo's column `left`, into the residual.
simd fn Problem.subtract_at_edge(self, y: Size, left: Int, edit row: [F32]) {
  proved require -(1 << 48) <= left <= 1 << 48
  claim every i in 0..row.size { identical(row[i], @photo_minus(y, left + i, (old row)[i])) }

  x = max(left, 0)
  count = min(left + row.size, @layout.row_size) - x
  if y >= @layout.height or count <= 0 {
    row.fill(0.0)
    return
  }

  row[..x - left].fill(0.0)
  row[x - left + count..].fill(0.0)
  edit cells = row[x - left..][..count]
  bytes = @photo.row(y)[x * @photo.depth()..(x + count) * @photo.depth()]
  prove every i in 0..count {
    identical(
      @photo_minus(y, x + i, cells[i]),
      F32(netpbm.level_in(bytes, @photo.depth(), i)) - cells[i],
    )
  }

  if @photo.depth() == 1 {
    for i in 0..count { cells[i] = F32(bytes[i]) - cells[i] }
  } else {
    for i in 0..count { cells[i] = F32(bytes.load_be16(2 * i)) - cells[i] }
  }
}

// Records the sum of the squares of each row of that residual, in the strip at column `start`.
// `squares` begins at row y, and has a number for each strip of each row.
pub simd fn Problem.measure(
  self,
  residual: [F32],
  stride: Size,
  y: Size,
  start: Size,
  edit squares: [F32],
  guess: Snapshot,
) {
  spec size = min(strip, @layout.row_size - start)
  proved require y < @layout.height, y % group == 0, start % strip == 0
  proved require squares.size >= group * @layout.strips()
  proved require size <= 0 or residual.size >= (group - 1) * stride + @layout.max_indent + size
  proved require @are_misses(guess, y, start, residual, stride)
  spec sheet = Sheet { guess, first: y, earlier: old squares }
  claim @has_measured(sheet, squares, Cells.in_strip(start, y, y + group))

  if start >= @layout.row_size { return }
  for row in 0..min(group, @layout.height - y) {
    misses = residual[row * stride + @layout.indents[row]..][..min(strip, @layout.row_size - start)]
    spec earlier = squares
    squares[row * @layout.strips() + start / strip] = squared(misses)
    proof is_the_square(self, guess, y + row, start / strip, misses)
    proof one_more_square(self, sheet, earlier, squares, row, start)
  }
}

// The second pass traces the residual back to the pixels that caused it, and corrects `count` of
// them in each row of a group. A last target is where the last correction led, before momentum was
// added.
pub simd fn correct(
  gather: Stencil,
  residual: [F32],
  momentum: F32,
  edit light: [Light],
  edit last_targets: [F32],
  stride: Size,
  count: Size,
) {
  proved require gather.furthest + count.round_up(block) <= residual.size
  proved require (group - 1) * stride + count <= min(light.size, last_targets.size)
  proved require count <= stride, light.size == last_targets.size

  // Each of those pixels takes one step, and no other pixel changes.
  spec before = Before { light: old light, targets: old last_targets, momentum }
  claim before.leads_to_tile(light, last_targets, Tile { stride, count })

  var partial = [[F32(0); block]; group]
  rest = count % block
  for at in 0..count by block {
    spec done = Tile { stride, count: min(at, count - rest) }

    // The whole blocks so far are corrected. The rest of a block waits for the next loop.
    invariant before.leads_to_tile(light, last_targets, done)

    for row in 0..group {
      for v in 0..vectors { last_targets.prefetch(row * stride + at + v * lanes) }
    }

    shortfall = gather.sums(residual[at..])
    if at + block <= count {
      for row in 0..group {
        invariant before.leads_to_tile(light, last_targets, Tile {
          ..done,
          ahead: row,
          more: block,
        })

        correct_block(
          shortfall[row],
          momentum,
          edit light[row * stride + at..][..block],
          edit last_targets[row * stride + at..][..block],
        )
      }

      prove at + block <= count - rest
    } else {
      for row in 0..group { sliding.store(shortfall[row], edit partial[row]) }
    }
  }

  for row in 0..group {
    spec done = Tile { stride, count: count - rest, ahead: row, more: rest }

    invariant before.leads_to_tile(light, last_targets, done)

    correct_rest(
      partial[row],
      momentum,
      edit light[row * stride + count - rest..][..rest],
      edit last_targets[row * stride + count - rest..][..rest],
    )
  }
}

inline fn correct_block(
  shortfall: sliding.Sums,
  momentum: F32,
  edit pixels: [Light],
  edit targets: [F32],
) {
  proved require pixels.size == block, targets.size == block
  claim every i in 0..block {
    identical(targets[i], (old pixels)[i] + shortfall[i / lanes][i % lanes])
      and has_stepped(pixels[i], targets[i], (old targets)[i], momentum)
  }

  for v in 0..vectors {
    invariant every i in v * lanes..block {
      identical(pixels[i], (old pixels)[i]) and identical(targets[i], (old targets)[i])
    }

    var next = [F32(0); lanes], target = [F32(0); lanes]
    for k in 0..lanes {
      target[k] = pixels[v * lanes + k] + shortfall[v][k]
      next[k] = with_momentum(target[k], targets[v * lanes + k], momentum)
    }

    for k in 0..lanes { pixels[v * lanes + k] = visible(next[k]) }
    for k in 0..lanes { targets[v * lanes + k] = target[k] }
  }
}

inline fn correct_rest(
  shortfall: [F32; block],
  momentum: F32,
  edit pixels: [Light],
  edit targets: [F32],
) {
  proved require pixels.size <= block, targets.size == pixels.size
  claim every i in 0..pixels.size {
    identical(targets[i], (old pixels)[i] + shortfall[i])
      and has_stepped(pixels[i], targets[i], (old targets)[i], momentum)
  }

  for i in 0..pixels.size {
    target = pixels[i] + shortfall[i]
    pixels[i] = visible(with_momentum(target, targets[i], momentum))
    targets[i] = target
  }
}

// A pixel is where one correction leaves it: past its new target, as seen from its last one. That
// wouldn't hold of a pixel that was skipped, or corrected twice.
pub spec fn has_stepped(pixel: F32, target: F32, last_target: F32, momentum: F32) -> Bool {
  opaque

  next = target + momentum * (target - last_target)
  identical(pixel, if next > faintest { next } else { 0.0 })
}

// What a correction starts from, in the whole guess or in some of its rows.
pub spec data Before { light: List<F32>, targets: List<F32>, momentum: F32 }

// The pixel at `at` has since been corrected once if it's due, and is untouched if it isn't.
pub spec fn Before.leads_to(self, light: [F32], targets: [F32], at: Int, is_due: Bool) -> Bool {
  0 <= at < min(min(@light.size, @targets.size), min(light.size, targets.size))
    and if is_due {
      has_stepped(light[at], targets[at], @targets[at], @momentum)
    } else {
      identical(light[at], @light[at]) and identical(targets[at], @targets[at])
    }
}

// The first `count` pixels have been corrected once, and no others have.
pub spec fn Before.leads_to_first(self, light: [F32], targets: [F32], count: Int) -> Bool {
  every at in 0..light.size { @leads_to(light, targets, at, at < count) }
}

spec fn Before.leads_to_tile(self, light: [F32], targets: [F32], tile: Tile) -> Bool {
  every at in 0..light.size { @leads_to(light, targets, at, tile.has(at)) }
}

// The first `count` pixels in each row of a group, and `more` after those in its first `ahead`
// rows.
pub spec data Tile { stride: Int, count: Int, ahead: Int = 0, more: Int = 0 }

pub spec fn Tile.has(self, at: Int) -> Bool {
  @has_in(0, at)
    or @has_in(1, at - @stride)
    or @has_in(2, at - 2 * @stride)
    or @has_in(3, at - 3 * @stride)
}

pub spec fn Tile.has_in(self, row: Int, x: Int) -> Bool {
  0 <= x < @count + if row < @ahead { @more } else { 0 }
}

inline fn with_momentum(target: F32, last_target: F32, momentum: F32) -> F32 {
  target + momentum * (target - last_target)
}

inline fn visible(amount: F32) -> F32 {
  // No pixel goes negative, or becomes NaN, whatever the correction is.
  claim result >= 0.0

  if amount > faintest { amount } else { 0.0 }
}
