// Why a window stays inside its ring, and a sweep inside its band.
part of sweep

proof fn next_group(newest: Int, rows: Int, stride: Int) {
  require stride >= 1, rows >= group, rows % group == 0
  require 0 <= newest <= (rows - group) * stride, newest % (group * stride) == 0
  claim (newest + group * stride) % (rows * stride) <= (rows - group) * stride
  claim (newest + group * stride) % (rows * stride) % (group * stride) == 0

  at = newest / (group * stride)
  prove newest == at * (group * stride) and at <= rows / group - 1
  if at == rows / group - 1 {
    prove newest + group * stride == rows * stride
  } else {
    mul_monotonic(at + 2, rows / group, group * stride)
    sliding.remainder_in_row(0, rows * stride, newest + group * stride)
    sliding.remainder_in_row(at + 1, group * stride, 0)
  }
}

proof fn first_is_whole(first: Int, band_rows: Int) {
  require first >= 0, band_rows >= 1, band_rows % group == 0, first % band_rows == 0
  claim first % group == 0

  prove first == group * (first / band_rows * (band_rows / group))
}

// Where row y is in its band, and that the band's memory holds all that its group reads and writes.
proof fn row_in_band(plane: Layout, first: Int, y: Int) {
  require 0 <= first < plane.rows, first % plane.band_rows == 0, first % group == 0, y % group == 0
  require first - (2 * plane.margin_y).round_up(group)
    <= y
    < min(first + plane.band_rows, plane.rows)
  claim -(1 << 50) <= (y - first) * plane.stride <= 1 << 50
  claim if 0 <= y < first { y % plane.band_rows >= plane.band_rows - plane.seam_rows }
  claim if y >= first {
    y % plane.band_rows == y - first
      and 0 <= (y - first) * plane.stride <= (plane.band_rows - group) * plane.stride
      and (y + group) * plane.stride <= plane.plane_size()
      and 0 <= (y - first) * plane.strips() <= (plane.band_rows - group) * plane.strips()
  }

  claim if first <= y < min(first + plane.band_rows - plane.seam_rows, plane.height) {
    (y - first) * plane.stride + plane.furthest() + plane.residual_size()
      <= min(plane.band_rows * plane.stride, plane.plane_size() - first * plane.stride)
  }

  sliding.remainder_in_row(first / plane.band_rows, plane.band_rows, y - first)
  sliding.remainder_in_row(
    first / plane.band_rows - 1,
    plane.band_rows,
    y - first + plane.band_rows,
  )
  mul_monotonic(-2 * plane.rows, y - first, plane.stride)
  mul_monotonic(y - first, plane.rows, plane.stride)
  if y >= first {
    mul_monotonic(y - first, plane.band_rows - group, plane.stride)
    mul_monotonic(y - first, plane.band_rows - group, plane.strips())
    mul_monotonic(y, plane.rows, plane.stride)
    if y < min(first + plane.band_rows - plane.seam_rows, plane.height) {
      mul_monotonic(y + 2 * plane.margin_y, plane.rows, plane.stride)
      mul_monotonic(y - first + group + plane.seam_rows, plane.band_rows, plane.stride)
    }
  }
}

// How far the sweep of a band of `rows` rows has got: to `row`, in the strip at column `start`.
spec data Progress { stride: Int, rows: Int, start: Int, row: Int }

spec fn Progress.has_passed(self, at: Int) -> Bool {
  opaque

  @stride > 0
    and at / @stride < @rows
    and (at % @stride < @start or (at % @stride < @start + strip and at / @stride < @row))
}

// The pixels that it has passed have been corrected once, and no others have.
spec fn Progress.holds(self, before: Before, light: [F32], targets: [F32]) -> Bool {
  every at in 0..light.size { before.leads_to(light, targets, at, @has_passed(at)) }
}

spec fn Progress.in_next_tile(self, at: Int) -> Bool {
  passes.Tile { stride: @stride, count: min(strip, @stride - @start) }.has(
    at - @row * @stride - @start
  )
}

proof fn tile_is_next(now: Progress, at: Int) {
  (stride, row, next) = (now.stride, now.row, Progress { ..now, row: now.row + group })

  require at >= 0, 0 <= now.start < stride, 0 <= row <= now.rows - group

  claim next.has_passed(at) == (now.has_passed(at) or now.in_next_tile(at))
  claim not (now.has_passed(at) and now.in_next_tile(at))

  sliding.remainder_in_row(row, stride, at - row * stride)
  sliding.remainder_in_row(row + 1, stride, at - (row + 1) * stride)
  sliding.remainder_in_row(row + 2, stride, at - (row + 2) * stride)
  sliding.remainder_in_row(row + 3, stride, at - (row + 3) * stride)
  prove (row <= at / stride < row + group) == (row * stride <= at < (row + group) * stride)
  prove now.in_next_tile(at)
    == (row <= at / stride < row + group and now.start <= at % stride < now.start + strip)
}

proof fn one_more_tile(
  now: Progress,
  before: Before,
  earlier: Before,
  light: [F32],
  targets: [F32],
) {
  next = Progress { ..now, row: now.row + group }

  require 0 <= now.start < now.stride, 0 <= now.row <= now.rows - group
  require light.size == earlier.light.size, identical(earlier.momentum, before.momentum)
  require now.holds(before, earlier.light, earlier.targets)
  require every at in 0..light.size { earlier.leads_to(light, targets, at, now.in_next_tile(at)) }

  claim next.holds(before, light, targets)

  prove every at in 0..light.size { before.leads_to(light, targets, at, next.has_passed(at)) } by {
    tile_is_next(now, at)
  }
}

proof fn one_more_strip(now: Progress, before: Before, light: [F32], targets: [F32]) {
  next = Progress { ..now, start: now.start + strip, row: 0 }

  require now.stride > 0, now.row == now.rows, now.holds(before, light, targets)

  claim next.holds(before, light, targets)
  claim if next.start >= now.stride { before.leads_to_first(light, targets, now.rows * now.stride) }

  prove every at in 0..light.size { next.has_passed(at) == now.has_passed(at) }
  prove every at in 0..light.size {
    next.start < now.stride or now.has_passed(at) == (at < now.rows * now.stride)
  }
}
