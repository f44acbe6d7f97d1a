// The current guess at the sharp picture, and the two passes that improve it.
//
// The method is least squares by gradient descent, with Nesterov's momentum and no negative light
// (FISTA). A blur's weights add up to 1, so a whole step is always stable.
import math
import parallel
import ./blur { Blur }
import ./netpbm { Picture }
import ./sliding { Stencil }

// The rows that one core takes at a time. It's fixed, so that any machine gives the same sums.
const band_rows = 32

// Less light than this is black. Ripples would otherwise fade into subnormal floats as they cross a
// black sky, which made a night photo seven times slower.
const faintest: F32 = 1e-6

// No pixel goes negative, or becomes NaN.
type Light = F32 where it >= 0.0

// Light from outside the frame was smeared into the photo too. So the guess is larger than the
// photo by the blur's reach on each side, and the edges need no made-up border.
pub type Guess {
  photo: read Picture,
  margin_x: Size,  // in samples
  margin_y: Size,
  stride: Size,
  spread: Stencil,
  gather: Stencil,
  light: List<Light>,
  // The photo less the blurred guess. Two margins of zeros come before each row, where they also
  // follow the row above, and there are two margins above and below.
  residual: List<F32>,
  // Where the last correction led, before momentum was added.
  last_target: List<F32>,
  corrections: Size = 0,
}

// The first guess is the photo itself, with its edges drawn out over the margins.
pub fn Guess.new(photo: Picture, shape: Blur) -> Guess {
  row_size = photo.width * photo.channels
  (margin_x, margin_y) = (shape.reach_x * photo.channels, shape.reach_y)
  stride = row_size + 2 * margin_x
  rows = photo.height + 2 * margin_y
  var light = List<Light>.filled(rows * stride + sliding.slack(stride), F32(0))
  parallel.each_index(rows, y => {
    nearest = (y - margin_y).clamp(0, photo.height - 1)
    draw_out(photo.samples.chunk(nearest, row_size), photo.channels, edit light.chunk(y, stride))
  })

  residual_size = (rows + 2 * margin_y) * stride + 2 * margin_x + sliding.slack(stride)
  Guess {
    photo,
    margin_x,
    margin_y,
    stride,
    spread: Stencil(shape, :spread, photo.channels, stride),
    gather: Stencil(shape, :gather, photo.channels, stride),
    light,
    residual: List.filled(residual_size, F32(0)),
    last_target: List.filled(rows * stride, F32(0)),
  }
}

fn draw_out(samples: [u16], channels: Int, edit row: [Light]) {
  margin = (row.size - samples.size) / 2
  for i, sample in samples { row[margin + i] = F32(sample) }
  for i in 0..margin {
    row[i] = F32(samples[i % channels])
    row[margin + samples.size + i] = F32(samples[samples.size - channels + i % channels])
  }
}

// The first pass blurs the guess and compares it with the photo. It returns the mismatch, which is
// the root mean square of their difference.
pub fn Guess.compare(edit self) -> F64 {
  (photo, spread, light, stride) = (@photo, @spread, @light[..], @stride)
  (left, top) = (2 * @margin_x, 2 * @margin_y)
  row_size = photo.width * photo.channels
  edit residual = @residual[top * stride..(top + photo.height) * stride]
  var squares = List.filled(photo.height.ceil_div(band_rows), 0.0)
  parallel.each_index(squares.size, band => {
    first = band * band_rows
    edit rows = residual.chunk_up_to(band, band_rows * stride)
    var total = 0.0
    spread.slide(light[first * stride..], rows.size / stride, row_size, (y, x, blurred) => {
      samples = photo.samples.chunk(first + y, row_size)[x..x + blurred.size]
      at = y * stride + left + x
      total += F64(subtract(samples, blurred, edit rows[at..at + blurred.size]))
    })

    squares[band] = total
  })

  (math.sum(squares) / F64(photo.samples.size)).sqrt()
}

// Returns the sum of the squares of the differences.
simd fn subtract(samples: [u16], blurred: [F32], edit residual: [F32]) -> F32 {
  require blurred.size == samples.size, residual.size == samples.size

  for i in 0..samples.size { residual[i] = F32(samples[i]) - blurred[i] }
  math.dot(residual, residual)
}

// The second pass traces the differences that `compare` left back to the pixels that caused them,
// and corrects those.
pub fn Guess.correct(edit self) {
  momentum = F32(@corrections) / F32(@corrections + 3)
  (gather, residual, stride) = (@gather, @residual[..], @stride)
  edit last_target = @last_target[..]
  edit light = @light[..last_target.size]
  parallel.each_index(light.size.ceil_div(band_rows * stride), band => {
    edit rows = light.chunk_up_to(band, band_rows * stride)
    edit targets = last_target.chunk_up_to(band, band_rows * stride)
    source = residual[band * band_rows * stride..]
    gather.slide(source, rows.size / stride, stride, (y, x, shortfall) => {
      (start, end) = (y * stride + x, y * stride + x + shortfall.size)
      step(edit rows[start..end], edit targets[start..end], shortfall, momentum)
    })
  })

  @corrections += 1
}

simd fn step(edit light: [Light], edit last_target: [F32], shortfall: [F32], momentum: F32) {
  require last_target.size == light.size, shortfall.size == light.size

  // No pixel goes negative, or becomes NaN, whatever the correction is.
  claim every value in light { value >= 0.0 }

  for i in 0..light.size {
    target = light[i] + shortfall[i]
    next = target + momentum * (target - last_target[i])
    light[i] = if next > faintest { next } else { 0.0 }
    last_target[i] = target
  }
}

// The part of the guess that's inside the frame, in whole levels. A highlight may really be
// brighter than white, so it's only cut off here.
pub fn Guess.samples(self) -> List<u16> {
  row_size = @photo.width * @photo.channels
  var samples = List.filled(@photo.samples.size, u16(0))
  parallel.each_index(@photo.height, y => {
    start = (y + @margin_y) * @stride + @margin_x
    for i, edit sample in samples.chunk(y, row_size) {
      sample = u16((@light[start + i] + 0.5).to_int_clamped(0, @photo.white))
    }
  })

  samples
}
