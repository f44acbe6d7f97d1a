// Takes a band of the guess through both passes in one trip through memory.
//
// A pixel is corrected from the residual above it and to its left, which is also all of the
// residual that it's blurred into. So once the first pass has gone by, the pixel can be corrected
// in place, and only the last few rows and columns of the residual have to be kept.
import ./blur { Blur }
import ./layout { strip }
import ./passes { Light, Problem }
import ./sliding { Stencil, block, group, lanes }

// The rows of the residual that a group's correction needs, in one strip.
pub type Window {
  // Each row has `history` columns from before the strip, then the strip's, and then the lead.
  history: Size,
  stride: Size,
  rows: Size,
  // The newest group of rows begins at `newest`. The next one replaces the oldest.
  ring: List<F32>,
  newest: Size,
  gather: Stencil,
  // The history and the lead, which the next strip needs again, for each row of the band.
  carried: List<F32>,
}

pub fn Window.new(problem: Problem, shape: Blur) -> Window {
  plane = problem.layout
  history = (2 * plane.margin_x + plane.max_indent).round_up(lanes)
  stride = layout.stride_for(history + min(strip, plane.stride.round_up(block)) + plane.lead())
  rows = (2 * plane.margin_y).round_up(group) + group
  (top, left) = (rows - group - 2 * plane.margin_y, history - 2 * plane.margin_x)
  carried_rows = if plane.stride > strip { plane.band_rows } else { 0 }
  Window {
    history,
    stride,
    rows,
    ring: List.filled(rows * stride, F32(0)),
    newest: (rows - group) * stride,
    gather: Stencil(shape, :gather, problem.photo.channels, stride, plane.indents, top, left),
    carried: List.filled(carried_rows * (history + plane.lead()), F32(0)),
  }
}

fn Window.drop_oldest(edit self) {
  @newest = (@newest + group * @stride) % @ring.size
  @gather.turn(group * @stride, @ring.size)
}

// Takes the group at row y from the seams, or as zeros if it's outside the photo.
fn Window.load(edit self, plane: layout.Layout, seams: [F32], y: Int, start: Size) {
  edit rows = @ring[@newest..][..group * @stride]
  rows.fill(0.0)
  if y < 0 or y >= plane.height { return }

  seam = seams[plane.seam_start(y) else panic("this row is in a seam")..]
  left = start - @history
  (from, to) = (max(left, 0), min(start + strip + plane.lead(), plane.residual_size()))
  if from >= to { return }
  for row in 0..group {
    rows[row * @stride + from - left..][..to - from].copy_from(
      seam[row * plane.residual_size()..][from..to]
    )
  }
}

// Runs the first pass for the group at row y, where `light` and `squares` begin.
fn Window.compare(
  edit self,
  problem: Problem,
  light: [Light],
  y: Size,
  start: Size,
  edit squares: [F32],
) {
  (plane, history, stride) = (problem.layout, @history, @stride)
  edit rows = @ring[@newest..][..group * stride]
  (from, to) = plane.new_columns(start)
  problem.compare(light, y, from, to, edit rows[history + from - start..], stride)
  for row in 0..group {
    edit cells = rows.chunk(row, stride)
    cells[history + to - start..].fill(0.0)

    size = history + plane.lead()
    at = (y % plane.band_rows + row) * size
    if start == 0 {
      cells[..history].fill(0.0)
    } else {
      cells[..size].copy_from(@carried[at..at + size])
    }

    if start + strip < plane.stride {
      @carried[at..at + size].copy_from(cells[strip..strip + size])
    }
  }

  problem.measure(rows[history..], stride, y, start, edit squares)
}

// Compares and corrects the band that begins at row `first`. The seams have to be compared already.
pub fn Window.sweep(
  edit self,
  problem: Problem,
  seams: [F32],
  momentum: F32,
  first: Size,
  edit light: [Light],
  edit last_targets: [F32],
  edit squares: [F32],
) {
  plane = problem.layout
  for start in 0..plane.stride by strip {
    for y in first - (@rows - group)..min(first + plane.band_rows, plane.rows) by group {
      @drop_oldest()
      top = (y - first) * plane.stride
      if y < first or y >= plane.height or plane.seam_start(y) is not none {
        @load(plane, seams, y, start)
      } else {
        @compare(problem, light[top..], y, start, edit squares[(y - first) * plane.strips()..])
      }

      if y >= first {
        passes.correct(
          @gather,
          @ring,
          momentum,
          edit light[top + start..],
          edit last_targets[top + start..],
          plane.stride,
          min(strip, plane.stride - start),
        )
      }
    }
  }
}

// Runs the first pass alone, for a seam's worth of whole rows from `first`. `light` is the whole
// guess, and `squares` begins at row `first`.
pub fn compare_rows(
  problem: Problem,
  light: [Light],
  first: Size,
  edit residual: [F32],
  edit squares: [F32],
) {
  plane = problem.layout
  stride = plane.residual_size()
  for start in 0..stride by strip {
    for y in first..min(first + residual.size / stride, plane.height) by group {
      edit rows = residual[(y - first) * stride..]
      (from, to) = plane.new_columns(start)
      problem.compare(light[y * plane.stride..], y, from, to, edit rows[from..], stride)
      problem.measure(rows[start..], stride, y, start, edit squares[(y - first) * plane.strips()..])
    }
  }
}
