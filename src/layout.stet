// Where the guess's samples are in memory, and how its rows are shared among the cores.
import ./blur { Blur }
import ./netpbm { Picture }
import ./sliding { Indents, block, group, lanes }

// Going down a strip of columns at a time keeps the rows that a blur covers in the cache. Squares
// are added up a strip at a time too, so another width would change the mismatch's last bits.
pub const strip = 1536

// Light from outside the frame was smeared into the photo too. So the guess is larger than the
// photo by the blur's reach on each side, and the edges need no made-up border.
//
// A core corrects a *band* of the guess's rows in place. The band's last rows are its *seam*, where
// blurring reads the next band too.
pub data Layout {
  row_size: Size,  // the photo's, in samples
  height: Size,    // the photo's
  margin_x: Size,  // in samples
  margin_y: Size,
  // Rows of the guess and of the residual both begin after their indent.
  indents: Indents,
  max_indent: Size,
  stride: Size,  // the distance between the guess's rows. Any floats outside a row stay 0.
  rows: Size,    // the guess's. This and the next two are whole groups.
  band_rows: Size,
  seam_rows: Size,
}

pub fn Layout.new(photo: Picture, shape: Blur, bands: Int) -> Layout {
  row_size = photo.width * photo.channels
  (margin_x, margin_y) = (shape.reach_x * photo.channels, shape.reach_y)
  indents = sliding.indents_for(shape, photo.channels)
  max_indent = sliding.deepest(indents)
  stride = stride_for(max_indent + row_size + 2 * margin_x)
  rows = (photo.height + 2 * margin_y).round_up(group)
  band_rows = rows.ceil_div(bands).round_up(group)
  seam_rows = min((2 * margin_y + overrun_rows(stride, max_indent)).round_up(group), band_rows)
  Layout {
    row_size,
    height: photo.height,
    margin_x,
    margin_y,
    indents,
    max_indent,
    stride,
    rows,
    band_rows,
    seam_rows,
  }
}

// An odd number of whole vectors starts each row on a cache line, and spreads the rows over the
// cache's sets. Short rows aren't padded, since that could take more memory than they do.
pub fn stride_for(size: Size) -> Size {
  if size < 4 * block { size } else { (size.ceil_div(lanes) | 1) * lanes }
}

// Only whole blocks are computed, so a row's last one may read this many more rows.
fn overrun_rows(stride: Size, max_indent: Size) -> Int { (block + max_indent).ceil_div(stride) }

pub fn Layout.plane_size(self) -> Int {
  (@rows + group + overrun_rows(@stride, @max_indent)) * @stride
}

pub fn Layout.bands(self) -> Int { @rows.ceil_div(@band_rows) }

pub fn Layout.indent(self, y: Size) -> Size { @indents[y % group] }
pub fn Layout.row_start(self, y: Size) -> Int { y * @stride + @indent(y) }

// How many strips cover the photo.
pub fn Layout.strips(self) -> Int { @row_size.ceil_div(strip) }

// A row of the residual, which is the photo less the blurred guess, in whole blocks.
pub fn Layout.residual_size(self) -> Int { (@max_indent + @row_size).round_up(block) }

// Indents put some of the residual that corrects a strip to the right of it. So the first pass runs
// this far ahead of the second.
pub fn Layout.lead(self) -> Int { @max_indent.round_up(block) }

// The columns that the first pass adds for the strip at `start`.
pub fn Layout.new_columns(self, start: Size) -> (Size, Size) {
  from = if start == 0 { 0 } else { start + @lead() }
  (from, @residual_size().clamp(from, start + strip + @lead()))
}

pub fn Layout.seam_size(self) -> Int { @seam_rows * @residual_size() }

// Where row y of the residual is among all the seams, if it's in one.
pub fn Layout.seam_start(self, y: Size) -> Int? {
  row = y % @band_rows - (@band_rows - @seam_rows)
  if row < 0 { return none }
  y / @band_rows * @seam_size() + row * @residual_size()
}
