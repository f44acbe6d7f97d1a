// The current guess at the sharp picture, and the rounds that improve it, on all cores.
must only panic explicitly

import math
import parallel
import ./blur { Blur }
import ./layout { Layout }
import ./netpbm { Picture }
import ./passes { Light, Problem }
import ./sliding { group }
import ./sweep { Window }

// The squares of this many rows are added up together. It's fixed, so that any number of cores
// gives the same sums.
const summed_rows = 32

pub type Guess {
  problem: Problem,
  light: List<Light>,
  last_targets: List<F32>,
  pub readonly corrections: Size = 0,
  windows: List<Window>,  // one for each band
}
  claim @light.size == @problem.layout.plane_size() and @last_targets.size == @light.size
  claim @windows.size == @problem.layout.bands()
  claim every window in @windows { identical(window.plane, @problem.layout) }

// What the first pass finds in each band: the residual in its seam, and its rows' squares. Each
// round starts with a new one, so comparing a guess leaves no trace on it.
data Findings { seams: List<F32>, squares: List<F32> }

// Any number of bands gives the same results.
pub fn Guess.new(photo: Picture, shape: Blur, bands: Int) -> Guess {
  proved require layout.is_workable(photo, shape), bands >= 1
  claim result.corrections == 0

  problem = Problem(photo, shape, bands)
  plane = problem.layout
  var guess = Guess {
    problem,
    light: List<Light>.filled(plane.plane_size(), F32(0)),
    last_targets: List.filled(plane.plane_size(), F32(0)),
    windows: List.filled(plane.bands(), Window(problem, shape)),
  }

  guess.draw_photo()
  guess
}

// The first guess is the photo itself, with its edges drawn out over the margins.
fn Guess.draw_photo(edit self) {
  (photo, plane) = (@problem.photo, @problem.layout)
  edit light = @light[..]
  parallel.each_index(plane.height + 2 * plane.margin_y, y => {
    proof mul_monotonic(y + 1, plane.rows, plane.stride)
    edit row =
      light.chunk(y, plane.stride)[plane.indent(y)..][..plane.row_size + 2 * plane.margin_x]
    (left, right) = (plane.margin_x, plane.margin_x + plane.row_size)
    read_levels(photo.row((y - plane.margin_y).clamp(0, plane.height - 1)), edit row[left..right])
    for i in reverse 0..left { row[i] = row[i + photo.channels] }
    for i in right..row.size { row[i] = row[i - photo.channels] }
  })
}

simd fn read_levels(bytes: [u8], edit light: [Light]) {
  require bytes.size == light.size or bytes.size == 2 * light.size

  if bytes.size == light.size {
    for i in 0..light.size { light[i] = light_of_level(bytes[i]) }
  } else {
    for i in 0..light.size { light[i] = light_of_level(bytes.load_be16(2 * i)) }
  }
}

inline fn light_of_level(level: u16) -> F32 {
  claim result >= 0.0

  F32(level)
}

// Blurs the guess and compares it with the photo. It returns the mismatch, which is the root mean
// square of their difference.
pub fn Guess.compare(self) -> F64 { @mismatch(@compare_bands(0).squares) }

// Compares each band from its row `from` on, a seam's worth of rows at a time.
fn Guess.compare_bands(self, from: Size) -> Findings {
  spec rows = @problem.layout.bands() * @problem.layout.band_rows
  proved require from % group == 0
  claim result.seams.size == @problem.layout.bands() * @problem.layout.seam_size()
  claim result.squares.size == rows * @problem.layout.strips()

  proof layout.bands_are_small(@problem.layout)
  (problem, plane, light) = (@problem, @problem.layout, @light[..])
  (seam_size, squares_size) = (plane.seam_size(), plane.band_rows * plane.strips())
  var seams = List.filled(plane.bands() * seam_size, F32(0))
  var squares = List.filled(plane.bands() * squares_size, F32(0))
  parallel.each_index(plane.bands(), band => {
    proof layout.band_start(plane, band)
    edit seam = seams.chunk(band, seam_size)
    edit found = squares.chunk(band, squares_size)
    for row in from..plane.band_rows by plane.seam_rows {
      invariant row % group == 0

      count = min(plane.seam_rows, plane.band_rows - row)
      proof mul_monotonic(count, plane.seam_rows, plane.residual_size())
      proof mul_monotonic(row + count, plane.band_rows, plane.strips())
      proof sliding.remainder_in_row(count, plane.residual_size(), 0)
      edit residual = seam[..count * plane.residual_size()]
      first = band * plane.band_rows + row
      sweep.compare_rows(problem, light, first, edit residual, edit found[row * plane.strips()..])
    }
  })

  Findings { seams, squares }
}

// Compares the guess and corrects it as it goes. It returns the mismatch from before the
// correction.
pub fn Guess.advance(edit self) -> F64 {
  require @corrections < 1 << 56
  claim @corrections == old @corrections + 1

  proof layout.bands_are_small(@problem.layout)
  var found = @compare_bands(@problem.layout.band_rows - @problem.layout.seam_rows)

  momentum = F32(@corrections) / F32(@corrections + 3)
  (problem, plane, seams) = (@problem, @problem.layout, found.seams[..])
  edit windows = @windows[..]
  edit light = @light[..]
  edit last_targets = @last_targets[..]
  edit squares = found.squares[..]
  (band_size, squares_size) = (plane.band_rows * plane.stride, plane.band_rows * plane.strips())
  parallel.each_index(windows.size, band => {
    proof layout.band_start(plane, band)
    windows[band].sweep(
      problem,
      seams,
      momentum,
      band * plane.band_rows,
      edit light.chunk_up_to(band, band_size),
      edit last_targets.chunk_up_to(band, band_size),
      edit squares.chunk(band, squares_size),
    )
  })

  @corrections += 1
  proof mul_monotonic(plane.height, plane.bands() * plane.band_rows, plane.strips())
  @mismatch(found.squares)
}

fn Guess.mismatch(self, squares: [F32]) -> F64 {
  proved require squares.size >= @problem.layout.height * @problem.layout.strips()

  (plane, strips) = (@problem.layout, @problem.layout.strips())
  totals = squares[..plane.height * strips].chunks(summed_rows * strips).map(rows => {
    var total = 0.0
    for strip in 0..strips {
      for i in strip..rows.size by strips { total += F64(rows[i]) }
    }

    total
  })

  (math.sum(totals) / F64(plane.row_size * plane.height)).sqrt()
}

// The part of the guess that's inside the frame, in the photo's format.
pub fn Guess.finish(take self) -> Picture {
  _ = take @last_targets  // The picture's memory takes its place.
  (photo, plane, light) = (@problem.photo, @problem.layout, @light[..])
  var picture = photo.blackened()
  edit raster = picture.file[photo.start..photo.end]
  size = plane.row_size * photo.depth()
  parallel.each_index(plane.height, y => {
    proof mul_monotonic(y + plane.margin_y + 1, plane.rows, plane.stride)
    proof mul_monotonic(y + 1, plane.height, size)
    row = light[plane.row_start(y + plane.margin_y) + plane.margin_x..][..plane.row_size]
    write_levels(row, photo.white, edit raster.chunk(y, size))
  })

  picture
}

// Rounds to whole levels. A highlight may really be brighter than white, so it's only cut off here.
simd fn write_levels(light: [Light], white: u16, edit bytes: [u8]) {
  require bytes.size == light.size * netpbm.bytes_per_sample(white)

  if white <= 255 {
    for i in 0..light.size { bytes[i] = u8((light[i] + 0.5).to_int_clamped(0, white)) }
  } else {
    for i in 0..light.size {
      bytes.store_be16(2 * i, u16((light[i] + 0.5).to_int_clamped(0, white)))
    }
  }
}
