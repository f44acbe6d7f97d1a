// The rounds, a sample at a time. Every sum is in the order that fixes its rounding, so the fast
// code has to give the same bits. Share no code with it.
import math
import ./blur { Blur }
import ./netpbm { Picture }

// What one round shows: its mismatch, the guess with its margins, and the samples to be saved.
pub data Round { mismatch: F64, light: List<F32>, samples: List<u16> }

data Cell { dx: Int, dy: Int, weight: F32 }

// The cells of the blur's box that add anything to a sum, row by row. A sign of -1 spreads light,
// and 1 gathers it.
fn cells_of(shape: Blur, sign: Int) -> List<Cell> {
  var cells = List<Cell>()
  for dy in -shape.reach_y..=shape.reach_y {
    for dx in -shape.reach_x..=shape.reach_x {
      cells.push(Cell { dx, dy, weight: shape.weight(sign * dx, sign * dy) })
    }
  }

  cells.filter(cell => cell.weight != 0.0)
}

fn box_sum(cells: [Cell], value: fn(Int, Int) -> F32) -> F32 {
  var sum = F32(0)
  for cell in cells { sum = value(cell.dx, cell.dy).mul_add(cell.weight, sum) }
  sum
}

// Squares are added in F32 along 1,536 samples, then in F64 over 32 rows, then over the picture.
fn root_mean_square(residual: [F32], row_size: Int) -> F64 {
  totals = residual.chunks(32 * row_size).map(rows => {
    var total = 0.0
    for start in 0..row_size by 1536 {
      for row in rows.chunks(row_size) {
        piece = row[start..min(start + 1536, row_size)]
        total += F64(math.dot(piece, piece))
      }
    }

    total
  })

  (math.sum(totals) / F64(residual.size)).sqrt()
}

// Rounds 0 to `last`.
pub fn rounds(photo: Picture, shape: Blur, last: Int) -> List<Round> {
  (width, height, channels, levels) = (photo.width, photo.height, photo.channels, photo.samples())
  (reach_x, reach_y) = (shape.reach_x, shape.reach_y)
  (row_size, stride) = (width * channels, (width + 2 * reach_x) * channels)
  var light = List.filled_by((height + 2 * reach_y) * stride, i => {
    x = (i % stride / channels - reach_x).clamp(0, width - 1)
    y = (i / stride - reach_y).clamp(0, height - 1)
    F32(levels[y * row_size + x * channels + i % channels])
  })

  places = List.filled_by(levels.size, i => {
    (i / row_size + reach_y) * stride + reach_x * channels + i % row_size
  })

  (spread, gather) = (cells_of(shape, -1), cells_of(shape, 1))
  var last_target = List.filled(light.size, F32(0)), found = List<Round>()
  for round in 0..=last {
    residual = List.filled_by(levels.size, i => {
      F32(levels[i]) - box_sum(spread, (dx, dy) => light[places[i] + dy * stride + dx * channels])
    })

    samples = places.map(place => u16((light[place] + 0.5).to_int_clamped(0, photo.white)))
    found.push(Round { mismatch: root_mean_square(residual, row_size), light, samples })
    if round == last { break }

    momentum = F32(round) / F32(round + 3)
    for i in 0..light.size {
      target = light[i] + box_sum(gather, (dx, dy) => {
        (x, y) = (i % stride + (dx - reach_x) * channels, i / stride + dy - reach_y)
        if 0 <= x < row_size and 0 <= y < height { residual[y * row_size + x] } else { 0.0 }
      })

      next = target + momentum * (target - last_target[i])
      light[i] = if next > 1e-6 { next } else { 0.0 }
      last_target[i] = target
    }
  }

  found
}
