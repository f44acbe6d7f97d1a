// Where the guess's samples are in memory, and how its rows are shared among the cores.
must only panic explicitly

part proofs/layout

import ./blur { Blur }
import ./netpbm { Picture }
import ./sliding { Indents, block, group, lanes }

// Going down a strip of columns at a time keeps the rows that a blur covers in the cache. Squares
// are added up a strip at a time too, so another width would change the mismatch's last bits.
pub const strip = 1536

// Light from outside the frame was smeared into the photo too. So the guess is larger than the
// photo by the blur's reach on each side, and the edges need no made-up border.
//
// A core corrects a *band* of the guess's rows in place. The band's last rows are its *seam*, where
// blurring reads the next band too.
pub type Layout {
  pub readonly row_size: Size,  // the photo's, in samples
  pub readonly height: Size,    // the photo's
  pub readonly margin_x: Size,  // in samples
  pub readonly margin_y: Size,
  // Rows of the guess and of the residual both begin after their indent.
  pub readonly indents: Indents,
  pub readonly max_indent: Size,
  pub readonly stride: Size,  // the distance between the guess's rows. Floats outside a row stay 0.
  pub readonly rows: Size,    // the guess's
  pub readonly band_rows: Size,
  pub readonly seam_rows: Size,
} where seam_rows > 0
  claim 2 * @margin_x < @row_size <= max_file_size and 2 * @margin_y < @height <= max_file_size
  claim @max_indent == sliding.deepest(@indents) and @max_indent <= 2 * block
  claim every row in 0..group { @indents[row] <= @max_indent }
  claim 0 <= @stride - (@max_indent + @row_size + 2 * @margin_x) < 2 * lanes
  claim @height * @row_size <= max_file_size
  claim 0 <= @rows - (@height + 2 * @margin_y) < group and @rows * @stride <= 1 << 49
  claim @rows % group == 0 and @band_rows % group == 0 and @seam_rows % group == 0
  claim group <= @seam_rows <= @band_rows <= @rows
  // Blurring a row that's above the seam reads nothing from the next band.
  claim @seam_rows == @band_rows
    or (@seam_rows > 2 * @margin_y
      and (@seam_rows - 2 * @margin_y) * @stride >= block + @max_indent)

// Sizes are proved not to overflow up to here. A photo this large needs over a terabyte of memory.
pub const max_file_size = 1 << 38

pub spec fn is_workable(photo: Picture, shape: Blur) -> Bool {
  photo.file.size <= max_file_size
    and shape.fits(blur.Frame { width: photo.width, height: photo.height })
}

pub spec fn Layout.is_for(self, photo: Picture, shape: Blur) -> Bool {
  @row_size == photo.width * photo.channels
    and @height == photo.height
    and @margin_x == shape.reach_x * photo.channels
    and @margin_y == shape.reach_y
    and every row in 0..group { @indents[row] % photo.channels == 0 }
}

pub fn Layout.new(photo: Picture, shape: Blur, bands: Int) -> Layout {
  proved require is_workable(photo, shape), bands >= 1
  claim result.is_for(photo, shape) and (result.max_indent == 0 or not shape.is_point())

  row_size = photo.width * photo.channels
  (margin_x, margin_y) = (shape.reach_x * photo.channels, shape.reach_y)
  indents = sliding.indents_for(shape, photo.channels)
  max_indent = sliding.deepest(indents)
  stride = stride_for(max_indent + row_size + 2 * margin_x)
  rows = (photo.height + 2 * margin_y).round_up(group)
  prove photo.height * row_size <= max_file_size
  proof product_grows(rows, stride, 5 * photo.height, 226 * row_size)
  band_rows = rows.ceil_div(bands).round_up(group)
  seam_rows = min((2 * margin_y + overrun_rows(stride, max_indent)).round_up(group), band_rows)
  proof product_grows(overrun_rows(stride, max_indent), stride, seam_rows - 2 * margin_y, stride)
  Layout {
    row_size,
    height: photo.height,
    margin_x,
    margin_y,
    indents,
    max_indent,
    stride,
    rows,
    band_rows,
    seam_rows,
  }
}

// An odd number of whole vectors starts each row on a cache line, and spreads the rows over the
// cache's sets. Short rows aren't padded, since that could take more memory than they do.
pub fn stride_for(size: Size) -> Size {
  proved require size <= 1 << 48
  claim size <= result < size + 2 * lanes

  if size < 4 * block { size } else { (size.ceil_div(lanes) | 1) * lanes }
}

// Only whole blocks are computed, so a row's last one may read this many more rows.
fn overrun_rows(stride: Size, max_indent: Size) -> Int {
  proved require stride >= 1
  claim 1 <= result <= block + max_indent and result * stride >= block + max_indent

  (block + max_indent).ceil_div(stride)
}

pub fn Layout.buffer_size(self) -> Int {
  claim (@rows + group) * @stride + block + @max_indent <= result <= 1 << 51

  (@rows + group + overrun_rows(@stride, @max_indent)) * @stride
}

// How far past a block's first pixel the first pass's last tap may be.
pub spec fn Layout.furthest(self) -> Int {
  (2 * @margin_y + group - 1) * @stride + @max_indent + 2 * @margin_x
}

pub fn Layout.bands(self) -> Int {
  claim 1 <= result <= @rows and @rows <= result * @band_rows < @rows + @band_rows

  @rows.ceil_div(@band_rows)
}

pub fn Layout.indent(self, y: Size) -> Size { @indents[y % group] }

pub fn Layout.row_start(self, y: Size) -> Int {
  proved require y < @rows

  y * @stride + @indent(y)
}

// Where the photo's sample i is in the guess.
pub spec fn Layout.place(self, i: Int) -> Int {
  require i >= 0

  y = i / @row_size + @margin_y
  y * @stride + @indents[y % group] + @margin_x + i % @row_size
}

// How many strips cover the photo.
pub fn Layout.strips(self) -> Int { @row_size.ceil_div(strip) }

// A row of the residual, which is the photo less the blurred guess, in whole blocks.
pub fn Layout.residual_size(self) -> Int { (@max_indent + @row_size).round_up(block) }

// Indents put some of the residual that corrects a strip to the right of it. So the first pass runs
// this far ahead of the second.
pub fn Layout.lead(self) -> Int { @max_indent.round_up(block) }

// The columns that the first pass adds for the strip at `start`.
pub fn Layout.new_columns(self, start: Size) -> (Size, Size) {
  proved require start <= 1 << 48, start % strip == 0
  claim (result.1 - result.0) % block == 0

  from = if start == 0 { 0 } else { start + @lead() }
  (from, @residual_size().clamp(from, start + strip + @lead()))
}

pub fn Layout.seam_size(self) -> Int {
  proof product_grows(@seam_rows, @residual_size(), @rows, @stride + block)
  @seam_rows * @residual_size()
}

// Where row y of the residual is among all the seams, if it's in one.
pub fn Layout.seam_start(self, y: Size) -> Int? {
  proved require y < @rows, y % group == 0
  claim (result is none) == (y % @band_rows < @band_rows - @seam_rows)
  claim if result is some(at) {
    0 <= at <= @bands() * @seam_size() - group * @residual_size()
  }

  row = y % @band_rows - (@band_rows - @seam_rows)
  if row < 0 { return none }
  proof bands_are_small(self)
  proof mul_monotonic(y / @band_rows + 1, @bands(), @seam_size())
  proof mul_monotonic(row + group, @seam_rows, @residual_size())
  y / @band_rows * @seam_size() + row * @residual_size()
}
