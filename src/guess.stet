// The current guess at the sharp picture, and the rounds that improve it, on all cores.
must only panic explicitly

part proofs/guess

import math
import parallel
import ./blur { Blur }
import ./layout { Layout, band_start, bands_are_small, is_workable, place_in_rows }
import ./netpbm { Picture }
import ./passes { Before, Cells, Light, Problem, Sheet }
import ./sliding { group }
import ./sweep { Ring }

// The squares of this many rows are added up together. It's fixed, so that any number of cores
// gives the same sums.
const summed_rows = 32

pub type Guess {
  problem: Problem,
  light: List<Light>,
  last_targets: List<F32>,
  pub readonly corrections: Size = 0,
  rings: List<Ring>,  // one for each band
}
  claim @light.size == @problem.layout.buffer_size() and @last_targets.size == @light.size
  claim @rings.size == @problem.layout.bands()
  claim every ring in @rings { identical(ring.layout, @problem.layout) }

// What the first pass finds in each band: the residual in its seam, and its rows' squares. Each
// round starts with a new one, so comparing a guess leaves no trace on it.
data Findings { seams: List<F32>, squares: List<F32> }

pub spec fn Guess.is_of(self, photo: Picture) -> Bool { identical(@problem.photo, photo) }

// The guess at the photo's sample i.
pub spec fn Guess.sample(self, i: Int) -> F32 {
  if i < 0 { 0.0 } else { @light.get(@problem.layout.place(i)) else 0.0 }
}

// Any number of bands gives the same results.
pub fn Guess.new(photo: Picture, shape: Blur, bands: Int) -> Guess {
  proved require is_workable(photo, shape), bands >= 1
  claim result.corrections == 0 and result.is_of(photo)

  // Every sample is read exactly.
  claim every i in 0..photo.count() { identical(result.sample(i), F32(photo.level(i))) }
  claim if shape.is_point() { result.is_exact() }

  problem = Problem(photo, shape, bands)
  layout = problem.layout
  Guess {
    problem,
    light: starting_light(problem),
    last_targets: List.filled(layout.buffer_size(), F32(0)),
    rings: List.filled(layout.bands(), Ring(problem, shape)),
  }
}

// The first guess is the photo itself, with its edges repeated over the margins.
fn starting_light(problem: Problem) -> List<Light> {
  claim result.size == problem.layout.buffer_size()
  claim problem.holds_photo(result, problem.photo.count())

  (photo, layout) = (problem.photo, problem.layout)
  var light = List<Light>.filled(layout.buffer_size(), F32(0))
  parallel.each_index(layout.height + 2 * layout.margin_y, y => {
    invariant light.size == layout.buffer_size()
    invariant problem.holds_photo(light, (y - layout.margin_y) * layout.row_size)

    proof mul_monotonic(y + 1, layout.rows, layout.stride)
    spec earlier = light
    edit row =
      light.chunk(y, layout.stride)[layout.indent(y)..][..layout.row_size + 2 * layout.margin_x]
    read_row(photo, (y - layout.margin_y).clamp(0, layout.height - 1), layout.margin_x, edit row)
    proof passes.one_more_row(problem, earlier, light, y - layout.margin_y)
  })

  proof mul_monotonic(layout.height, layout.height + layout.margin_y, layout.row_size)
  light
}

fn read_row(photo: Picture, y: Size, margin: Size, edit row: [Light]) {
  spec row_size = photo.width * photo.channels
  proved require y < photo.height, row.size == row_size + 2 * margin
  claim (y + 1) * row_size <= photo.count()
  claim every x in 0..row_size {
    identical(row[margin + x], F32(photo.level(y * row_size + x)))
  }

  right = row.size - margin
  read_levels(photo.row(y), edit row[margin..right])
  for i in reverse 0..margin { row[i] = row[i + photo.channels] }
  for i in right..row.size { row[i] = row[i - photo.channels] }
}

simd fn read_levels(bytes: [u8], edit light: [Light]) {
  require bytes.size == light.size or bytes.size == 2 * light.size
  claim every i in 0..light.size {
    identical(
      light[i],
      F32(netpbm.level_in(bytes, if bytes.size == light.size { 1 } else { 2 }, i)),
    )
  }

  if bytes.size == light.size {
    for i in 0..light.size { light[i] = light_of_level(bytes[i]) }
  } else {
    for i in 0..light.size { light[i] = light_of_level(bytes.load_be16(2 * i)) }
  }
}

inline fn light_of_level(level: u16) -> F32 {
  claim result >= 0.0 and identical(result, F32(level))

  F32(level)
}

// Blurs the guess and compares it with the photo. It returns the mismatch, which is the root mean
// square of their difference.
pub fn Guess.compare(self) -> F64 {
  claim @has_mismatch(result)

  (layout, found) = (@problem.layout, @compare_bands(0))
  proof all_bands(@problem, @light, found.squares, 0)
  mismatch_of(layout, found.squares[..layout.height * layout.strips()])
}

// Compares each band from its row `from` on.
fn Guess.compare_bands(self, from: Size) -> Findings {
  spec rows = @problem.layout.bands() * @problem.layout.band_rows
  proved require from % group == 0
  claim result.seams.size == @problem.layout.bands() * @problem.layout.seam_size()
  claim result.squares.size == rows * @problem.layout.strips()
  claim are_right(@problem, @light, result.squares, rows, from, @problem.layout.band_rows)

  proof bands_are_small(@problem.layout)
  (problem, layout, light) = (@problem, @problem.layout, @light[..])
  (seam_size, squares_size) = (layout.seam_size(), layout.band_rows * layout.strips())
  var seams = List.filled(layout.bands() * seam_size, F32(0))
  var squares = List.filled(layout.bands() * squares_size, F32(0))
  guess = passes.snapshot(@light)
  parallel.each_index(layout.bands(), band => {
    // The bands above this one have been measured.
    invariant squares.size == layout.bands() * squares_size
    invariant are_right(problem, guess, squares, band * layout.band_rows, from, layout.band_rows)

    spec earlier = squares
    proof band_start(layout, band)
    sweep.compare_band(
      problem,
      light,
      band * layout.band_rows,
      from,
      edit seams.chunk(band, seam_size),
      edit squares.chunk(band, squares_size),
      guess,
    )
    proof one_more_band(problem, guess, earlier, squares, band, from, layout.band_rows)
  })

  Findings { seams, squares }
}

// Compares the guess and corrects it as it goes. It returns the mismatch from before the
// correction.
pub fn Guess.advance(edit self) -> F64 {
  require @corrections < 1 << 56
  claim @corrections == old @corrections + 1

  // Every pixel is corrected exactly once, wherever the bands and the strips meet.
  claim @is_one_step_from(old self)

  // Every sample is compared exactly once, before any pixel that it depends on is corrected.
  claim (old self).has_mismatch(result)

  proof bands_are_small(@problem.layout)
  var found = @compare_bands(@problem.layout.band_rows - @problem.layout.seam_rows)

  momentum = F32(@corrections) / F32(@corrections + 3)
  guess = passes.snapshot(@light)
  (problem, layout, seams) = (@problem, @problem.layout, found.seams[..])
  edit rings = @rings[..]
  edit light = @light[..]
  edit last_targets = @last_targets[..]
  edit squares = found.squares[..]
  (band_size, squares_size) = (layout.band_rows * layout.stride, layout.band_rows * layout.strips())
  spec before = Before { light, targets: last_targets, momentum }
  spec rows = layout.bands() * layout.band_rows
  spec seam = layout.band_rows - layout.seam_rows
  parallel.each_index(rings.size, band => {
    spec done = min(band * band_size, layout.rows * layout.stride)

    invariant before.leads_to_first(light, last_targets, done)
    invariant are_right(problem, guess, squares, rows, seam, layout.band_rows)
    invariant are_right(problem, guess, squares, band * layout.band_rows, 0, seam)

    spec earlier = squares
    proof band_start(layout, band)
    edit pixels = light.chunk_up_to(band, band_size)
    seen = passes.with_rows(guess, band * band_size, pixels)
    prove identical(seen, guess)
    rings[band].sweep(
      problem,
      seams,
      momentum,
      band * layout.band_rows,
      edit pixels,
      edit last_targets.chunk_up_to(band, band_size),
      edit squares.chunk(band, squares_size),
      seen,
    )
    proof one_more_band(problem, guess, earlier, squares, band, 0, seam)
  })

  proof all_bands(problem, guess, found.squares, seam)
  @corrections += 1
  mismatch_of(layout, found.squares[..layout.height * layout.strips()])
}

// The mismatch that comes of comparing each sample of the photo once with the blurred guess. It
// knows nothing of bands, seams or cores.
pub spec fn Guess.has_mismatch(self, mismatch: F64) -> Bool {
  identical(mismatch_of(@problem.layout, squares_of(@problem, @light)), mismatch)
}

spec fn squares_of(problem: Problem, guess: [F32]) -> [F32] {
  claim result.size == problem.layout.height * problem.layout.strips() <= 1 << 48

  proof mul_monotonic(problem.layout.strips(), problem.layout.row_size, problem.layout.height)

  strips = problem.layout.strips()
  range_list(0, problem.layout.height * strips)
    .map(at => problem.square(guess, at / strips, at % strips))
}

spec fn Guess.is_one_step_from(self, earlier: Guess) -> Bool {
  (layout, momentum) = (@problem.layout, F32(earlier.corrections) / F32(earlier.corrections + 3))
  Before { light: earlier.light, targets: earlier.last_targets, momentum }.leads_to_first(
    @light,
    @last_targets,
    layout.rows * layout.stride,
  )
}

fn mismatch_of(layout: Layout, squares: [F32]) -> F64 {
  spec is_exact = passes.zeros_add_up_to_zero() and every square in squares { square == 0.0 }
  claim if is_exact { result == 0.0 }

  strips = layout.strips()
  size = summed_rows * strips
  totals =
    List.filled_by(squares.size.ceil_div(size), i => total_of(squares.chunk_up_to(i, size), strips))
  prove if is_exact {
    (every total in totals { total == 0.0 }) and math.sum(totals) == 0.0
  }

  prove F64(layout.row_size * layout.height) >= 1.0
  (math.sum(totals) / F64(layout.row_size * layout.height)).sqrt()
}

fn total_of(rows: [F32], strips: Size) -> F64 {
  require strips > 0
  spec is_exact = every square in rows { square == 0.0 }
  claim if is_exact { result == 0.0 }

  var total = 0.0
  for strip in 0..strips {
    for i in strip..rows.size by strips { total += F64(rows[i]) }
  }

  total
}

// The part of the guess that's inside the frame, in the photo's format.
pub fn Guess.finish(take self) -> Picture {
  // Each sample is its own pixel of the guess, rounded, and the rest of the file is the photo's.
  claim result.is_framed_like(@problem.photo)
  claim every i in 0..result.count() { result.level(i) == rounded(@sample(i), result.white) }

  _ = take @last_targets  // The picture's memory takes its place.
  photo = @problem.photo
  var picture = photo.blackened()
  write_raster(@problem, @light, edit picture.file[photo.start..photo.end])
  picture
}

fn write_raster(problem: Problem, light: [Light], edit raster: [u8]) {
  proved require light.size == problem.layout.buffer_size()
  proved require raster.size == problem.photo.end - problem.photo.start
  claim is_written(problem, light, raster, problem.photo.count())

  (photo, layout) = (problem.photo, problem.layout)
  size = layout.row_size * photo.depth()
  prove photo.count() == layout.height * layout.row_size
  parallel.each_index(layout.height, y => {
    invariant is_written(problem, light, raster, y * layout.row_size)

    spec earlier = raster
    proof mul_monotonic(y + layout.margin_y + 1, layout.rows, layout.stride)
    proof mul_monotonic(y + 1, layout.height, size)
    row = light[layout.row_start(y + layout.margin_y) + layout.margin_x..][..layout.row_size]
    write_levels(row, photo.white, edit raster.chunk(y, size))
    prove every i in 0..(y + 1) * layout.row_size {
      is_sample_written(problem, light, raster, i)
    } by {
      place_in_rows(layout, i, y)
      if i < y * layout.row_size {
        prove is_sample_written(problem, light, earlier, i)
        prove photo.depth() * (i + 1) <= y * size
      } else {
        x = i - y * layout.row_size
        prove netpbm.level_in(raster, photo.depth(), i)
          == netpbm.level_in(raster[y * size..(y + 1) * size], photo.depth(), x)
        prove identical(row[x], light[layout.place(i)])
      }
    }
  })
}

spec fn is_written(problem: Problem, light: [F32], raster: [u8], count: Int) -> Bool {
  every i in 0..count { is_sample_written(problem, light, raster, i) }
}

spec fn is_sample_written(problem: Problem, light: [F32], raster: [u8], i: Int) -> Bool {
  (photo, layout) = (problem.photo, problem.layout)
  i >= 0
    and photo.depth() * (i + 1) <= raster.size
    and 0 <= layout.place(i) < light.size
    and netpbm.level_in(raster, photo.depth(), i) == rounded(light[layout.place(i)], photo.white)
}

// The nearest level, up to white.
pub spec fn rounded(light: F32, white: u16) -> Int { (light + 0.5).to_int_clamped(0, white) }

// Rounds to whole levels. A highlight may really be brighter than white, so it's only cut off here.
simd fn write_levels(light: [Light], white: u16, edit bytes: [u8]) {
  require bytes.size == light.size * netpbm.bytes_per_sample(white)
  claim every i in 0..light.size {
    netpbm.level_in(bytes, netpbm.bytes_per_sample(white), i) == rounded(light[i], white)
  }

  if white <= 255 {
    for i in 0..light.size { bytes[i] = u8((light[i] + 0.5).to_int_clamped(0, white)) }
  } else {
    for i in 0..light.size {
      bytes.store_be16(2 * i, u16((light[i] + 0.5).to_int_clamped(0, white)))
    }
  }
}
