// The two sliding passes, for one group of rows in one strip.
//
// The method is least squares by gradient descent, with Nesterov's momentum and no negative light
// (FISTA). A blur's weights add up to 1, so a whole step is always stable.
must only panic explicitly

part proofs/passes

import math
import ./blur { Blur }
import ./layout { Layout, strip }
import ./netpbm { Picture }
import ./sliding { Stencil, block, group, lanes, vectors }

// Less light than this is black. Ripples would otherwise fade into subnormal floats as they cross a
// black sky, which made a night photo seven times slower.
const faintest: F32 = 1e-6

// No pixel goes negative, or becomes NaN.
pub type Light = F32 where it >= 0.0

// What stays the same in every round.
pub type Problem { pub readonly photo: read Picture, pub readonly layout: Layout, spread: Stencil }
  claim @layout.row_size == @photo.width * @photo.channels and @layout.height == @photo.height
  claim @photo.end - @photo.start == @layout.height * @layout.row_size * @photo.depth()
  claim @spread.furthest <= @layout.furthest()

pub fn Problem.new(photo: Picture, shape: Blur, bands: Int) -> Problem {
  proved require layout.is_workable(photo, shape), bands >= 1
  claim identical(result.photo, photo) and result.layout.is_for(photo, shape)

  plane = Layout(photo, shape, bands)
  proof mul_monotonic(shape.height() + group, 3 * plane.rows, plane.stride)
  Problem {
    photo,
    layout: plane,
    spread: Stencil(shape, :spread, photo.channels, plane.stride, plane.indents),
  }
}

// The guess has the photo's first `count` samples, exactly.
pub spec fn Problem.is_drawn(self, light: [F32], count: Int) -> Bool {
  every i in 0..min(count, @photo.count()) {
    0 <= @layout.place(i) < light.size and identical(light[@layout.place(i)], F32(@photo.level(i)))
  }
}

// The first pass blurs the guess and subtracts it from the photo, for the group at row y and the
// blocks in `start..end`. `light` begins at row y, and `residual` at `start`, with rows that are
// `stride` apart. The residual is 0 outside the photo.
pub simd fn Problem.compare(
  self,
  light: [Light],
  y: Size,
  start: Size,
  end: Size,
  edit residual: [F32],
  stride: Size,
) {
  proved require y < @layout.height, start <= end, (end - start) % block == 0
  proved require start == end
    or (end <= @layout.residual_size() and @layout.furthest() + end <= light.size)
  proved require start == end or (group - 1) * stride + end - start <= residual.size

  (raster, depth) = (@photo.raster(), @photo.depth())
  (row_size, is_whole_group) = (@layout.row_size, y + group <= @layout.height)
  (indents, max_indent) = (@layout.indents, @layout.max_indent)
  proof mul_monotonic(y, @layout.height, row_size)
  proof mul_monotonic(min(y + group, @layout.height), @layout.height, row_size)
  for at in start..end by block {
    for row in 0..group {
      for i in 0..block by block / 3 { raster.prefetch(((y + row) * row_size + at + i) * depth) }
    }

    blurred = @spread.sums(light[at..])
    if is_whole_group and max_indent <= at <= row_size - block {
      for row in 0..group {
        bytes = raster[((y + row) * row_size + at - indents[row]) * depth..]
        subtract(bytes, depth, blurred[row], edit residual[row * stride + at - start..][..block])
      }
    } else {
      for row in 0..group {
        sliding.store(blurred[row], edit residual[row * stride + at - start..][..block])
      }

      for row in 0..group {
        @subtract_at_edge(
          y + row,
          at - indents[row],
          edit residual[row * stride + at - start..][..block],
        )
      }
    }
  }
}

inline fn subtract(bytes: [u8], depth: Int, blurred: sliding.Sums, edit residual: [F32]) {
  require residual.size == block
  proved require 1 <= depth <= 2, bytes.size >= depth * block

  var misses = blurred
  if depth == 1 {
    levels = bytes[..block]
    for v in 0..vectors {
      for k in 0..lanes { misses[v][k] = F32(levels[v * lanes + k]) - blurred[v][k] }
    }
  } else {
    levels = bytes[..2 * block]
    for v in 0..vectors {
      for k in 0..lanes {
        misses[v][k] = F32(levels.load_be16(2 * (v * lanes + k))) - blurred[v][k]
      }
    }
  }

  sliding.store(misses, edit residual)
}

// Turns the blurred guess in `row`, which begins at the photo's column `left`, into the residual.
simd fn Problem.subtract_at_edge(self, y: Size, left: Int, edit row: [F32]) {
  proved require -(1 << 48) <= left <= 1 << 48

  x = max(left, 0)
  count = min(left + row.size, @layout.row_size) - x
  if y >= @layout.height or count <= 0 {
    row.fill(0.0)
    return
  }

  row[..x - left].fill(0.0)
  row[x - left + count..].fill(0.0)
  edit cells = row[x - left..][..count]
  bytes = @photo.row(y)[x * @photo.depth()..(x + count) * @photo.depth()]
  if @photo.depth() == 1 {
    for i in 0..count { cells[i] = F32(bytes[i]) - cells[i] }
  } else {
    for i in 0..count { cells[i] = F32(bytes.load_be16(2 * i)) - cells[i] }
  }
}

// Records the sum of the squares of each row of that residual, in the strip at column `start`.
// `squares` begins at row y, and has a number for each strip of each row.
pub simd fn Problem.measure(
  self,
  residual: [F32],
  stride: Size,
  y: Size,
  start: Size,
  edit squares: [F32],
) {
  proved require y < @layout.height, squares.size >= group * @layout.strips()
  proved require start >= @layout.row_size
    or residual.size
      >= (group - 1) * stride + @layout.max_indent + min(strip, @layout.row_size - start)

  if start >= @layout.row_size { return }
  for row in 0..min(group, @layout.height - y) {
    misses = residual[row * stride + @layout.indents[row]..][..min(strip, @layout.row_size - start)]
    squares[row * @layout.strips() + start / strip] = math.dot(misses, misses)
  }
}

// The second pass traces the residual back to the pixels that caused it, and corrects `count` of
// them in each row of a group. A last target is where the last correction led, before momentum was
// added.
pub simd fn correct(
  gather: Stencil,
  residual: [F32],
  momentum: F32,
  edit light: [Light],
  edit last_targets: [F32],
  stride: Size,
  count: Size,
) {
  proved require gather.furthest + count.round_up(block) <= residual.size
  proved require (group - 1) * stride + count <= min(light.size, last_targets.size)

  var partial = [[F32(0); block]; group]
  for at in 0..count by block {
    for row in 0..group {
      for v in 0..vectors { last_targets.prefetch(row * stride + at + v * lanes) }
    }

    shortfall = gather.sums(residual[at..])
    if at + block <= count {
      for row in 0..group {
        edit pixels = light[row * stride + at..][..block]
        edit targets = last_targets[row * stride + at..][..block]
        for v in 0..vectors {
          var next = [F32(0); lanes], target = [F32(0); lanes]
          for k in 0..lanes {
            target[k] = pixels[v * lanes + k] + shortfall[row][v][k]
            next[k] = with_momentum(target[k], targets[v * lanes + k], momentum)
          }

          for k in 0..lanes { pixels[v * lanes + k] = visible(next[k]) }
          for k in 0..lanes { targets[v * lanes + k] = target[k] }
        }
      }
    } else {
      for row in 0..group { sliding.store(shortfall[row], edit partial[row]) }
    }
  }

  rest = count % block
  for row in 0..group {
    edit pixels = light[row * stride + count - rest..][..rest]
    edit targets = last_targets[row * stride + count - rest..][..rest]
    for i in 0..rest {
      target = pixels[i] + partial[row][i]
      pixels[i] = visible(with_momentum(target, targets[i], momentum))
      targets[i] = target
    }
  }
}

inline fn with_momentum(target: F32, last_target: F32, momentum: F32) -> F32 {
  target + momentum * (target - last_target)
}

inline fn visible(amount: F32) -> F32 {
  // No pixel goes negative, or becomes NaN, whatever the correction is.
  claim result >= 0.0

  if amount > faintest { amount } else { 0.0 }
}
