// Arithmetic on bands and groups.
part of layout

// A buffer with a row of the residual or of the squares for each row of each band isn't too large.
pub proof fn bands_are_small(plane: Layout) {
  claim plane.bands() * plane.band_rows * plane.stride <= 1 << 50
  claim plane.bands() * plane.seam_size() <= 1 << 53
  claim plane.seam_size() <= 1 << 53 and plane.band_rows * plane.stride <= 1 << 49
  claim plane.bands() * (plane.band_rows * plane.strips()) <= 1 << 50
  claim plane.band_rows * plane.strips() <= 1 << 49

  mul_monotonic(plane.strips(), plane.stride, plane.band_rows)
  product_grows(plane.seam_rows, plane.residual_size(), plane.band_rows, plane.stride + block)
}

pub proof fn groups_divide_bands(y: Int, band_rows: Int) {
  require y >= 0, y % group == 0, band_rows >= 1, band_rows % group == 0
  claim y % band_rows % group == 0 and y / band_rows * band_rows % group == 0
}

pub proof fn band_start(plane: Layout, band: Int) {
  require 0 <= band < plane.bands()
  claim 0 <= band * plane.band_rows < plane.rows and band * plane.band_rows % group == 0
  claim band * plane.band_rows % plane.band_rows == 0
  claim 0 <= band * (plane.band_rows * plane.stride) <= plane.rows * plane.stride
  claim band <= plane.plane_size()
  claim 0 <= band * plane.seam_size() <= (plane.bands() - 1) * plane.seam_size()
  claim 0
    <= band * (plane.band_rows * plane.strips())
    <= (plane.bands() - 1) * (plane.band_rows * plane.strips())
}

// Where sample i is, compared with the photo's row y.
pub proof fn place_in_rows(plane: Layout, i: Int, y: Int) {
  require 0 <= i < plane.height * plane.row_size
  claim 0 <= plane.place(i) < plane.rows * plane.stride
  claim if i < y * plane.row_size { plane.place(i) < (y + plane.margin_y) * plane.stride }
  claim if y * plane.row_size <= i < (y + 1) * plane.row_size {
    y >= 0
      and plane.place(i)
        == (y + plane.margin_y) * plane.stride
          + plane.indents[(y + plane.margin_y) % group]
          + plane.margin_x
          + i
          - y * plane.row_size
  }
}
