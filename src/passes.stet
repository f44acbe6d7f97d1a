// The two sliding passes, for one group of rows in one strip.
//
// The method is least squares by gradient descent, with Nesterov's momentum and no negative light
// (FISTA). A blur's weights add up to 1, so a whole step is always stable.
must only panic explicitly

part proofs/passes

import math
import ./blur { Blur }
import ./layout { Layout, strip }
import ./netpbm { Picture }
import ./sliding { Stencil, block, group, lanes, vectors }

// Less light than this is black. Ripples would otherwise fade into subnormal floats as they cross a
// black sky, which made a night photo seven times slower.
const faintest: F32 = 1e-6

// No pixel goes negative, or becomes NaN.
pub type Light = F32 where it >= 0.0

// What stays the same in every round.
pub type Problem { pub readonly photo: read Picture, pub readonly layout: Layout, spread: Stencil }
  claim @layout.row_size == @photo.width * @photo.channels and @layout.height == @photo.height
  claim @photo.end - @photo.start == @layout.height * @layout.row_size * @photo.depth()
  claim @spread.furthest <= @layout.furthest()

pub fn Problem.new(photo: Picture, shape: Blur, bands: Int) -> Problem {
  proved require layout.is_workable(photo, shape), bands >= 1
  claim identical(result.photo, photo) and result.layout.is_for(photo, shape)

  plane = Layout(photo, shape, bands)
  proof mul_monotonic(shape.height() + group, 3 * plane.rows, plane.stride)
  Problem {
    photo,
    layout: plane,
    spread: Stencil(shape, :spread, photo.channels, plane.stride, plane.indents),
  }
}

// The guess has the photo's first `count` samples, exactly.
pub spec fn Problem.is_drawn(self, light: [F32], count: Int) -> Bool {
  every i in 0..min(count, @photo.count()) {
    0 <= @layout.place(i) < light.size and identical(light[@layout.place(i)], F32(@photo.level(i)))
  }
}

// The first pass blurs the guess and subtracts it from the photo, for the group at row y and the
// blocks in `start..end`. `light` begins at row y, and `residual` at `start`, with rows that are
// `stride` apart. The residual is 0 outside the photo.
pub simd fn Problem.compare(
  self,
  light: [Light],
  y: Size,
  start: Size,
  end: Size,
  edit residual: [F32],
  stride: Size,
) {
  proved require y < @layout.height, start <= end, (end - start) % block == 0
  proved require start == end
    or (end <= @layout.residual_size() and @layout.furthest() + end <= light.size)
  proved require start == end or (group - 1) * stride + end - start <= residual.size

  (raster, depth) = (@photo.raster(), @photo.depth())
  (row_size, is_whole_group) = (@layout.row_size, y + group <= @layout.height)
  (indents, max_indent) = (@layout.indents, @layout.max_indent)
  proof mul_monotonic(y, @layout.height, row_size)
  proof mul_monotonic(min(y + group, @layout.height), @layout.height, row_size)
  for at in start..end by block {
    for row in 0..group {
      for i in 0..block by block / 3 { raster.prefetch(((y + row) * row_size + at + i) * depth) }
    }

    blurred = @spread.sums(light[at..])
    if is_whole_group and max_indent <= at <= row_size - block {
      for row in 0..group {
        bytes = raster[((y + row) * row_size + at - indents[row]) * depth..]
        subtract(bytes, depth, blurred[row], edit residual[row * stride + at - start..][..block])
      }
    } else {
      for row in 0..group {
        sliding.store(blurred[row], edit residual[row * stride + at - start..][..block])
      }

      for row in 0..group {
        @subtract_at_edge(
          y + row,
          at - indents[row],
          edit residual[row * stride + at - start..][..block],
        )
      }
    }
  }
}

inline fn subtract(bytes: [u8], depth: Int, blurred: sliding.Sums, edit residual: [F32]) {
  require residual.size == block
  proved require 1 <= depth <= 2, bytes.size >= depth * block

  var misses = blurred
  if depth == 1 {
    levels = bytes[..block]
    for v in 0..vectors {
      for k in 0..lanes { misses[v][k] = F32(levels[v * lanes + k]) - blurred[v][k] }
    }
  } else {
    levels = bytes[..2 * block]
    for v in 0..vectors {
      for k in 0..lanes {
        misses[v][k] = F32(levels.load_be16(2 * (v * lanes + k))) - blurred[v][k]
      }
    }
  }

  sliding.store(misses, edit residual)
}

// Turns the blurred guess in `row`, which begins at the photo's column `left`, into the residual.
simd fn Problem.subtract_at_edge(self, y: Size, left: Int, edit row: [F32]) {
  proved require -(1 << 48) <= left <= 1 << 48

  x = max(left, 0)
  count = min(left + row.size, @layout.row_size) - x
  if y >= @layout.height or count <= 0 {
    row.fill(0.0)
    return
  }

  row[..x - left].fill(0.0)
  row[x - left + count..].fill(0.0)
  edit cells = row[x - left..][..count]
  bytes = @photo.row(y)[x * @photo.depth()..(x + count) * @photo.depth()]
  if @photo.depth() == 1 {
    for i in 0..count { cells[i] = F32(bytes[i]) - cells[i] }
  } else {
    for i in 0..count { cells[i] = F32(bytes.load_be16(2 * i)) - cells[i] }
  }
}

// Records the sum of the squares of each row of that residual, in the strip at column `start`.
// `squares` begins at row y, and has a number for each strip of each row.
pub simd fn Problem.measure(
  self,
  residual: [F32],
  stride: Size,
  y: Size,
  start: Size,
  edit squares: [F32],
) {
  proved require y < @layout.height, squares.size >= group * @layout.strips()
  proved require start >= @layout.row_size
    or residual.size
      >= (group - 1) * stride + @layout.max_indent + min(strip, @layout.row_size - start)

  if start >= @layout.row_size { return }
  for row in 0..min(group, @layout.height - y) {
    misses = residual[row * stride + @layout.indents[row]..][..min(strip, @layout.row_size - start)]
    squares[row * @layout.strips() + start / strip] = math.dot(misses, misses)
  }
}

// The second pass traces the residual back to the pixels that caused it, and corrects `count` of
// them in each row of a group. A last target is where the last correction led, before momentum was
// added.
pub simd fn correct(
  gather: Stencil,
  residual: [F32],
  momentum: F32,
  edit light: [Light],
  edit last_targets: [F32],
  stride: Size,
  count: Size,
) {
  proved require gather.furthest + count.round_up(block) <= residual.size
  proved require (group - 1) * stride + count <= min(light.size, last_targets.size)
  proved require count <= stride, light.size == last_targets.size

  // Each of those pixels takes one step, and no other pixel changes.
  spec before = Before { light: old light, targets: old last_targets, momentum }
  claim before.leads_to_tile(light, last_targets, Tile { stride, count })

  var partial = [[F32(0); block]; group]
  rest = count % block
  for at in 0..count by block {
    spec done = Tile { stride, count: min(at, count - rest) }

    invariant before.leads_to_tile(light, last_targets, done)

    for row in 0..group {
      for v in 0..vectors { last_targets.prefetch(row * stride + at + v * lanes) }
    }

    shortfall = gather.sums(residual[at..])
    if at + block <= count {
      for row in 0..group {
        invariant before.leads_to_tile(light, last_targets, Tile {
          ..done,
          ahead: row,
          more: block,
        })

        correct_block(
          shortfall[row],
          momentum,
          edit light[row * stride + at..][..block],
          edit last_targets[row * stride + at..][..block],
        )
      }

      prove at + block <= count - rest
      prove before.leads_to_tile(light, last_targets, Tile { stride, count: at + block })
    } else {
      prove at == count - rest
      for row in 0..group { sliding.store(shortfall[row], edit partial[row]) }
    }
  }

  for row in 0..group {
    spec done = Tile { stride, count: count - rest, ahead: row, more: rest }

    invariant before.leads_to_tile(light, last_targets, done)

    correct_rest(
      partial[row],
      momentum,
      edit light[row * stride + count - rest..][..rest],
      edit last_targets[row * stride + count - rest..][..rest],
    )
  }
}

inline fn correct_block(
  shortfall: sliding.Sums,
  momentum: F32,
  edit pixels: [Light],
  edit targets: [F32],
) {
  proved require pixels.size == block, targets.size == block
  claim every i in 0..block {
    identical(targets[i], (old pixels)[i] + shortfall[i / lanes][i % lanes])
      and has_stepped(pixels[i], targets[i], (old targets)[i], momentum)
  }

  for v in 0..vectors {
    invariant every i in 0..v * lanes {
      identical(targets[i], (old pixels)[i] + shortfall[i / lanes][i % lanes])
        and has_stepped(pixels[i], targets[i], (old targets)[i], momentum)
    }

    invariant every i in v * lanes..block {
      identical(pixels[i], (old pixels)[i]) and identical(targets[i], (old targets)[i])
    }

    var next = [F32(0); lanes], target = [F32(0); lanes]
    for k in 0..lanes {
      target[k] = pixels[v * lanes + k] + shortfall[v][k]
      next[k] = with_momentum(target[k], targets[v * lanes + k], momentum)
    }

    for k in 0..lanes { pixels[v * lanes + k] = visible(next[k]) }
    for k in 0..lanes { targets[v * lanes + k] = target[k] }
  }
}

inline fn correct_rest(
  shortfall: [F32; block],
  momentum: F32,
  edit pixels: [Light],
  edit targets: [F32],
) {
  proved require pixels.size <= block, targets.size == pixels.size
  claim every i in 0..pixels.size {
    identical(targets[i], (old pixels)[i] + shortfall[i])
      and has_stepped(pixels[i], targets[i], (old targets)[i], momentum)
  }

  for i in 0..pixels.size {
    target = pixels[i] + shortfall[i]
    pixels[i] = visible(with_momentum(target, targets[i], momentum))
    targets[i] = target
  }
}

// A pixel is where one correction leaves it: past its new target, as seen from its last one. That
// wouldn't hold of a pixel that was skipped, or corrected twice.
pub spec fn has_stepped(pixel: F32, target: F32, last_target: F32, momentum: F32) -> Bool {
  opaque

  next = target + momentum * (target - last_target)
  identical(pixel, if next > faintest { next } else { 0.0 })
}

// What a correction starts from, in the whole guess or in some of its rows.
pub spec data Before { light: List<F32>, targets: List<F32>, momentum: F32 }

// The pixel at `at` has since been corrected once if it's due, and is untouched if it isn't.
pub spec fn Before.leads_to(self, light: [F32], targets: [F32], at: Int, is_due: Bool) -> Bool {
  0 <= at < min(min(@light.size, @targets.size), min(light.size, targets.size))
    and if is_due {
      has_stepped(light[at], targets[at], @targets[at], @momentum)
    } else {
      identical(light[at], @light[at]) and identical(targets[at], @targets[at])
    }
}

// The first `count` pixels have been corrected once, and no others have.
pub spec fn Before.leads_to_first(self, light: [F32], targets: [F32], count: Int) -> Bool {
  every at in 0..light.size { @leads_to(light, targets, at, at < count) }
}

spec fn Before.leads_to_tile(self, light: [F32], targets: [F32], tile: Tile) -> Bool {
  every at in 0..light.size { @leads_to(light, targets, at, tile.has(at)) }
}

// The first `count` pixels in each row of a group, and `more` after those in its first `ahead`
// rows.
pub spec data Tile { stride: Int, count: Int, ahead: Int = 0, more: Int = 0 }

pub spec fn Tile.has(self, at: Int) -> Bool {
  @has_in(0, at)
    or @has_in(1, at - @stride)
    or @has_in(2, at - 2 * @stride)
    or @has_in(3, at - 3 * @stride)
}

spec fn Tile.has_in(self, row: Int, x: Int) -> Bool {
  0 <= x < @count + if row < @ahead { @more } else { 0 }
}

inline fn with_momentum(target: F32, last_target: F32, momentum: F32) -> F32 {
  target + momentum * (target - last_target)
}

inline fn visible(amount: F32) -> F32 {
  // No pixel goes negative, or becomes NaN, whatever the correction is.
  claim result >= 0.0

  if amount > faintest { amount } else { 0.0 }
}
