// Arithmetic on bands and groups.
part of layout

// A buffer with a row of the residual or of the squares for each row of each band isn't too large.
pub proof fn bands_are_small(layout: Layout) {
  claim layout.bands() * layout.band_rows * layout.stride <= 1 << 50
  claim layout.bands() * layout.seam_size() <= 1 << 53
  claim layout.seam_size() <= 1 << 53 and layout.band_rows * layout.stride <= 1 << 49
  claim layout.bands() * (layout.band_rows * layout.strips()) <= 1 << 50
  claim layout.band_rows * layout.strips() <= 1 << 49

  mul_monotonic(layout.strips(), layout.stride, layout.band_rows)
  product_grows(layout.seam_rows, layout.residual_size(), layout.band_rows, layout.stride + block)
}

pub proof fn groups_divide_bands(y: Int, band_rows: Int) {
  require y >= 0, y % group == 0, band_rows >= 1, band_rows % group == 0
  claim y % band_rows % group == 0 and y / band_rows * band_rows % group == 0
}

pub proof fn band_start(layout: Layout, band: Int) {
  require 0 <= band < layout.bands()
  claim 0 <= band * layout.band_rows < layout.rows and band * layout.band_rows % group == 0
  claim band * layout.band_rows % layout.band_rows == 0
  claim 0 <= band * (layout.band_rows * layout.stride) <= layout.rows * layout.stride
  claim band <= layout.buffer_size()
  claim 0 <= band * layout.seam_size() <= (layout.bands() - 1) * layout.seam_size()
  claim 0
    <= band * (layout.band_rows * layout.strips())
    <= (layout.bands() - 1) * (layout.band_rows * layout.strips())
}

// Where sample i is, compared with the photo's row y.
pub proof fn place_in_rows(layout: Layout, i: Int, y: Int) {
  require 0 <= i < layout.height * layout.row_size
  claim 0 <= layout.place(i) < layout.rows * layout.stride
  claim if i < y * layout.row_size { layout.place(i) < (y + layout.margin_y) * layout.stride }
  claim if y * layout.row_size <= i < (y + 1) * layout.row_size {
    y >= 0
      and layout.place(i)
        == (y + layout.margin_y) * layout.stride
          + layout.indents[(y + layout.margin_y) % group]
          + layout.margin_x
          + i
          - y * layout.row_size
  }
}
