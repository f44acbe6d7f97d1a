// Why a window stays inside its ring, and a sweep inside its band.
part of sweep

proof fn next_group(newest: Int, rows: Int, stride: Int) {
  require stride >= 1, rows >= group, rows % group == 0
  require 0 <= newest <= (rows - group) * stride, newest % (group * stride) == 0
  claim (newest + group * stride) % (rows * stride) <= (rows - group) * stride
  claim (newest + group * stride) % (rows * stride) % (group * stride) == 0

  at = newest / (group * stride)
  prove newest == at * (group * stride) and at <= rows / group - 1
  if at == rows / group - 1 {
    prove newest + group * stride == rows * stride
  } else {
    mul_monotonic(at + 2, rows / group, group * stride)
    sliding.remainder_in_row(0, rows * stride, newest + group * stride)
    sliding.remainder_in_row(at + 1, group * stride, 0)
  }
}

proof fn first_is_whole(first: Int, band_rows: Int) {
  require first >= 0, band_rows >= 1, band_rows % group == 0, first % band_rows == 0
  claim first % group == 0

  prove first == group * (first / band_rows * (band_rows / group))
}

// Where row y is in its band, and that the band's memory holds all that its group reads and writes.
proof fn row_in_band(plane: Layout, first: Int, y: Int) {
  require 0 <= first < plane.rows, first % plane.band_rows == 0, first % group == 0, y % group == 0
  require first - (2 * plane.margin_y).round_up(group)
    <= y
    < min(first + plane.band_rows, plane.rows)
  claim -(1 << 50) <= (y - first) * plane.stride <= 1 << 50
  claim if 0 <= y < first { y % plane.band_rows >= plane.band_rows - plane.seam_rows }
  claim if y >= first {
    y % plane.band_rows == y - first
      and 0 <= (y - first) * plane.stride <= (plane.band_rows - group) * plane.stride
      and (y + group) * plane.stride <= plane.plane_size()
      and 0 <= (y - first) * plane.strips() <= (plane.band_rows - group) * plane.strips()
  }

  claim if first <= y < min(first + plane.band_rows - plane.seam_rows, plane.height) {
    (y - first) * plane.stride + plane.furthest() + plane.residual_size()
      <= min(plane.band_rows * plane.stride, plane.plane_size() - first * plane.stride)
  }

  sliding.remainder_in_row(first / plane.band_rows, plane.band_rows, y - first)
  sliding.remainder_in_row(
    first / plane.band_rows - 1,
    plane.band_rows,
    y - first + plane.band_rows,
  )
  mul_monotonic(-2 * plane.rows, y - first, plane.stride)
  mul_monotonic(y - first, plane.rows, plane.stride)
  if y >= first {
    mul_monotonic(y - first, plane.band_rows - group, plane.stride)
    mul_monotonic(y - first, plane.band_rows - group, plane.strips())
    mul_monotonic(y, plane.rows, plane.stride)
    if y < min(first + plane.band_rows - plane.seam_rows, plane.height) {
      mul_monotonic(y + 2 * plane.margin_y, plane.rows, plane.stride)
      mul_monotonic(y - first + group + plane.seam_rows, plane.band_rows, plane.stride)
    }
  }
}
