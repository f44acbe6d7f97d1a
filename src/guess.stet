// The current guess at the sharp picture, and the two passes that improve it.
//
// The method is least squares by gradient descent, with Nesterov's momentum and no negative light
// (FISTA). A blur's weights add up to 1, so a whole step is always stable.
import math
import parallel
import ./blur { Blur }
import ./netpbm { Picture }
import ./sliding { Stencil }

// The rows that one core takes at a time. It's fixed, so that any machine gives the same sums.
const band_rows = 32

// Less light than this is black. Ripples would otherwise fade into subnormal floats as they cross a
// black sky, which made a night photo seven times slower.
const faintest: F32 = 1e-6

// No pixel goes negative, or becomes NaN.
type Light = F32 where it >= 0.0

// Light from outside the frame was smeared into the photo too. So the guess is larger than the
// photo by the blur's reach on each side, and the edges need no made-up border.
pub type Guess {
  photo: read Picture,
  margin_x: Size,  // in samples
  margin_y: Size,
  stride: Size,
  spread: Stencil,
  gather: Stencil,
  light: List<Light>,
  // The photo less the blurred guess. Two margins of zeros come before each row, where they also
  // follow the row above, and there are two margins above and below.
  residual: List<F32>,
  // Where the last correction led, before momentum was added.
  last_target: List<F32>,
  corrections: Size = 0,
}

// The first guess is the photo itself, with its edges drawn out over the margins.
pub fn Guess.new(photo: Picture, shape: Blur) -> Guess {
  row_size = photo.width * photo.channels
  (margin_x, margin_y) = (shape.reach_x * photo.channels, shape.reach_y)
  stride = row_size + 2 * margin_x
  rows = photo.height + 2 * margin_y
  var light = List<Light>.filled(rows * stride + sliding.slack(stride), F32(0))
  parallel.each_index(rows, y => {
    nearest = (y - margin_y).clamp(0, photo.height - 1)
    draw_out(photo, nearest, edit light.chunk(y, stride))
  })

  residual_size = (rows + 2 * margin_y) * stride + 2 * margin_x + sliding.slack(stride)
  Guess {
    photo,
    margin_x,
    margin_y,
    stride,
    spread: Stencil(shape, :spread, photo.channels, stride),
    gather: Stencil(shape, :gather, photo.channels, stride),
    light,
    residual: List.filled(residual_size, F32(0)),
    last_target: List.filled(rows * stride, F32(0)),
  }
}

// The bytes of a row of the photo.
fn row_of(photo: Picture, y: Int) -> [u8] { photo.raster().chunk(y, row_bytes(photo)) }

fn row_bytes(photo: Picture) -> Int { photo.width * photo.channels * depth_of(photo) }
fn depth_of(photo: Picture) -> Int { netpbm.bytes_per_sample(photo.white) }

fn draw_out(photo: Picture, y: Int, edit row: [Light]) {
  (channels, size) = (photo.channels, photo.width * photo.channels)
  margin = (row.size - size) / 2
  read_levels(row_of(photo, y), edit row[margin..margin + size])
  for i in reverse 0..margin { row[i] = row[i + channels] }
  for i in margin + size..row.size { row[i] = row[i - channels] }
}

simd fn read_levels(bytes: [u8], edit light: [Light]) {
  require bytes.size == light.size or bytes.size == 2 * light.size

  if bytes.size == light.size {
    for i in 0..light.size { light[i] = F32(bytes[i]) }
  } else {
    for i in 0..light.size { light[i] = F32(bytes.load_be16(2 * i)) }
  }
}

// The first pass blurs the guess and compares it with the photo. It returns the mismatch, which is
// the root mean square of their difference.
pub fn Guess.compare(edit self) -> F64 {
  (photo, spread, light, stride) = (@photo, @spread, @light[..], @stride)
  (left, top) = (2 * @margin_x, 2 * @margin_y)
  (row_size, depth) = (photo.width * photo.channels, depth_of(photo))
  edit residual = @residual[top * stride..(top + photo.height) * stride]
  var squares = List.filled(photo.height.ceil_div(band_rows), 0.0)
  parallel.each_index(squares.size, band => {
    first = band * band_rows
    edit rows = residual.chunk_up_to(band, band_rows * stride)
    var total = 0.0
    spread.slide(light[first * stride..], rows.size / stride, row_size, (y, x, blurred) => {
      samples = row_of(photo, first + y)[x * depth..(x + blurred.size) * depth]
      at = y * stride + left + x
      total += F64(subtract(samples, blurred, edit rows[at..at + blurred.size]))
    })

    squares[band] = total
  })

  (math.sum(squares) / F64(row_size * photo.height)).sqrt()
}

// Returns the sum of the squares of the differences.
simd fn subtract(bytes: [u8], blurred: [F32], edit residual: [F32]) -> F32 {
  require residual.size == blurred.size
  require bytes.size == blurred.size or bytes.size == 2 * blurred.size

  if bytes.size == blurred.size {
    for i in 0..blurred.size { residual[i] = F32(bytes[i]) - blurred[i] }
  } else {
    for i in 0..blurred.size { residual[i] = F32(bytes.load_be16(2 * i)) - blurred[i] }
  }

  math.dot(residual, residual)
}

// The second pass traces the differences that `compare` left back to the pixels that caused them,
// and corrects those.
pub fn Guess.correct(edit self) {
  momentum = F32(@corrections) / F32(@corrections + 3)
  (gather, residual, stride) = (@gather, @residual[..], @stride)
  edit last_target = @last_target[..]
  edit light = @light[..last_target.size]
  parallel.each_index(light.size.ceil_div(band_rows * stride), band => {
    edit rows = light.chunk_up_to(band, band_rows * stride)
    edit targets = last_target.chunk_up_to(band, band_rows * stride)
    source = residual[band * band_rows * stride..]
    gather.slide(source, rows.size / stride, stride, (y, x, shortfall) => {
      (start, end) = (y * stride + x, y * stride + x + shortfall.size)
      step(edit rows[start..end], edit targets[start..end], shortfall, momentum)
    })
  })

  @corrections += 1
}

simd fn step(edit light: [Light], edit last_target: [F32], shortfall: [F32], momentum: F32) {
  require last_target.size == light.size, shortfall.size == light.size

  // No pixel goes negative, or becomes NaN, whatever the correction is.
  tested claim every value in light { value >= 0.0 }

  for i in 0..light.size {
    target = light[i] + shortfall[i]
    next = target + momentum * (target - last_target[i])
    light[i] = if next > faintest { next } else { 0.0 }
    last_target[i] = target
  }
}

// The part of the guess that's inside the frame, in the photo's format.
pub fn Guess.finish(take self) -> Picture {
  @last_target = []  // The picture's memory takes its place.
  (photo, light, stride, left, top) = (@photo, @light[..], @stride, @margin_x, @margin_y)
  var picture = photo.blackened()
  edit raster = picture.file[photo.start..photo.end]
  size = row_bytes(photo)
  parallel.each_index(photo.height, y => {
    row = light[(y + top) * stride + left..][..photo.width * photo.channels]
    write_levels(row, photo.white, edit raster.chunk(y, size))
  })

  picture
}

// Rounds to whole levels. A highlight may really be brighter than white, so it's only cut off here.
simd fn write_levels(light: [Light], white: u16, edit bytes: [u8]) {
  require bytes.size == light.size * netpbm.bytes_per_sample(white)

  if white <= 255 {
    for i in 0..light.size { bytes[i] = u8((light[i] + 0.5).to_int_clamped(0, white)) }
  } else {
    for i in 0..light.size {
      bytes.store_be16(2 * i, u16((light[i] + 0.5).to_int_clamped(0, white)))
    }
  }
}
