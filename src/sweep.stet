// Takes a band of the guess through both passes in one trip through memory.
//
// A pixel is corrected from the residual above it and to its left, which is also all of the
// residual that it's blurred into. So once the first pass has gone by, the pixel can be corrected
// in place, and only the last few rows and columns of the residual have to be kept.
must only panic explicitly

part proofs/sweep

import ./blur { Blur }
import ./layout { Layout, strip }
import ./passes { Before, Cells, Light, Pass, Problem, Sheet, Snapshot, Tile }
import ./sliding { Stencil, block, group, lanes }

// The rows of the residual that a group's correction needs, in one strip, as a ring buffer.
pub type Ring {
  // Each row has `history` columns from before the strip, then the strip's, and then the lead.
  history: Size,
  stride: Size,
  rows: Size,
  // The newest group of rows begins at `newest`. The next one replaces the oldest.
  residual: List<F32>,
  newest: Size,
  gather: Stencil,
  // The history and the lead, which the next strip needs again, for each row of the band.
  carried: List<F32>,
  pub readonly plane: ProofOnly<Layout>,  // the one that it was made for
}
  claim 0 <= @history - (2 * @plane.margin_x + @plane.max_indent) < lanes
  claim 0
    <= @stride - (@history + min(strip, @plane.stride.round_up(block)) + @plane.lead())
    < 2 * lanes
  claim @rows == (2 * @plane.margin_y).round_up(group) + group
  claim @residual.size == @rows * @stride and @newest + group * @stride <= @residual.size
  claim @newest % (group * @stride) == 0
  claim @gather.furthest < @residual.size
    and @gather.stays_left_of(@history + @plane.max_indent, @stride)
  claim @plane.stride <= strip or @carried.size == @plane.band_rows * (@history + @plane.lead())

pub fn Ring.new(problem: Problem, shape: Blur) -> Ring {
  proved require problem.layout.is_for(problem.photo, shape)
  claim identical(result.plane, problem.layout)

  plane = problem.layout
  history = (2 * plane.margin_x + plane.max_indent).round_up(lanes)
  stride = layout.stride_for(history + min(strip, plane.stride.round_up(block)) + plane.lead())
  rows = (2 * plane.margin_y).round_up(group) + group
  (top, left) = (rows - group - 2 * plane.margin_y, history - 2 * plane.margin_x)
  carried_rows = if plane.stride > strip { plane.band_rows } else { 0 }
  prove stride <= 2 * plane.stride + 5 * block
  proof product_grows(rows + group, stride, 3 * plane.rows, 2 * plane.stride + 5 * block)
  proof product_grows(carried_rows, history + plane.lead(), plane.rows, plane.stride + 3 * block)
  proof sliding.remainder_in_row(rows / group - 1, group * stride, 0)
  Ring {
    history,
    stride,
    rows,
    residual: List.filled(rows * stride, F32(0)),
    newest: (rows - group) * stride,
    gather: Stencil(shape, :gather, problem.photo.channels, stride, plane.indents, top, left),
    carried: List.filled(carried_rows * (history + plane.lead()), F32(0)),
    plane: proof_only(plane),
  }
}

fn Ring.drop_oldest(edit self) {
  proof next_group(@newest, @rows, @stride)
  @newest = (@newest + group * @stride) % @residual.size
  @gather.turn(@rows, @stride)
}

// Takes the group at row y from the seams, or as zeros if it's outside the photo.
fn Ring.load(edit self, plane: Layout, seams: [F32], y: Int, start: Size) {
  proved require identical(@plane, plane), seams.size == plane.bands() * plane.seam_size()
  proved require y % group == 0, start % strip == 0, start < plane.stride
  proved require y < 0
    or y >= plane.height
    or y % plane.band_rows >= plane.band_rows - plane.seam_rows

  edit rows = @residual[@newest..][..group * @stride]
  rows.fill(0.0)
  if y < 0 or y >= plane.height { return }

  seam = seams[plane.seam_start(y) else never..]
  left = start - @history
  (from, to) = (max(left, 0), min(start + strip + plane.lead(), plane.residual_size()))
  if from >= to { return }
  for row in 0..group {
    rows[row * @stride + from - left..][..to - from].copy_from(
      seam[row * plane.residual_size()..][from..to]
    )
  }
}

// Runs the first pass for the group at row y, where `light` and `squares` begin.
fn Ring.compare(
  edit self,
  problem: Problem,
  light: [Light],
  y: Size,
  start: Size,
  edit squares: [F32],
  guess: Snapshot,
) {
  proved require identical(@plane, problem.layout), y < @plane.height, y % group == 0
  proved require start % strip == 0, start < @plane.stride, squares.size >= group * @plane.strips()
  proved require @plane.furthest() + @plane.residual_size() <= light.size
  spec top = y % problem.layout.band_rows
  proved require problem.sees(light, guess, y, start), @carries(problem, guess, y - top, start, top)
  proved require top < @plane.band_rows - @plane.seam_rows
  claim @carries(problem, guess, y - top, start, top + group)
  spec sheet = Sheet { guess, first: y, earlier: old squares }
  claim problem.has_measured(sheet, squares, Cells.in_strip(start, y, y + group))

  (plane, history, stride) = (problem.layout, @history, @stride)
  proof layout.groups_divide_bands(y, plane.band_rows)
  proof mul_monotonic(top + group, plane.band_rows, history + plane.lead())
  proof product_grows(plane.band_rows, history + plane.lead(), plane.rows, plane.stride + 3 * block)
  edit rows = @residual[@newest..][..group * stride]
  (from, to) = plane.new_columns(start)
  spec newest = NewestRows { guess, y, start, history, stride }
  spec unset = rows
  problem.compare(light, y, from, to, edit rows[history + from - start..], stride, guess)
  proof has_new_columns(problem, newest, unset, rows)
  spec compared = rows
  for row in 0..group {
    invariant every at in row * stride..rows.size { identical(rows[at], compared[at]) }
    invariant newest.has_rows(problem, rows, row)
    invariant @carried.size == (old @carried).size
    invariant is_carried(problem, guess, y - top, @carried, history, start, top + row)

    spec earlier = (rows, @carried)
    join_strips(
      plane,
      start,
      history,
      to,
      y % plane.band_rows + row,
      edit rows.chunk(row, stride),
      edit @carried,
    )
    proof one_more_join(problem, newest, row, top, earlier.0, rows, earlier.1, @carried)
  }

  proof has_misses(problem, newest, rows)
  problem.measure(rows[history..], stride, y, start, edit squares, guess)
}

// Completes a row of the band whose new columns end at `to`. It takes the columns before them from
// the last strip, and leaves its own last ones for the next.
inline fn join_strips(
  plane: Layout,
  start: Size,
  history: Size,
  to: Size,
  row: Size,
  edit cells: [F32],
  edit carried: [F32],
) {
  spec shared = history + plane.lead()
  proved require start % strip == 0, start < plane.stride, to == plane.new_columns(start).1
  proved require cells.size >= shared + min(strip, plane.stride.round_up(block))
  proved require 0 <= row * shared <= 1 << 52,
    plane.stride <= strip or row * shared + shared <= carried.size
  claim are_joined(plane, start, history, row, old cells, cells, old carried, carried)

  cells[history + to - start..].fill(0.0)

  size = history + plane.lead()
  at = row * size
  if start == 0 {
    cells[..history].fill(0.0)
  } else {
    cells[..size].copy_from(carried[at..at + size])
  }

  if start + strip < plane.stride { carried[at..at + size].copy_from(cells[strip..strip + size]) }
}

// Compares and corrects the band that begins at row `first`. The seams have to be compared already.
pub fn Ring.sweep(
  edit self,
  problem: Problem,
  seams: [F32],
  momentum: F32,
  first: Size,
  edit light: [Light],
  edit last_targets: [F32],
  edit squares: [F32],
  guess: Snapshot,
) {
  proved require identical(@plane, problem.layout),
    first < @plane.rows,
    first % @plane.band_rows == 0
  proved require seams.size == @plane.bands() * @plane.seam_size()
  proved require light.size
    == min(@plane.band_rows * @plane.stride, @plane.plane_size() - first * @plane.stride)
  proved require last_targets.size == light.size, squares.size == @plane.band_rows * @plane.strips()

  // Each pixel of the band is corrected exactly once.
  spec before = Before { light: old light, targets: old last_targets, momentum }
  spec rows = min(problem.layout.band_rows, problem.layout.rows - first)
  claim before.leads_to_first(light, last_targets, rows * problem.layout.stride)

  // Each row above the seam is measured as it was before the round.
  proved require sliding.is_intact(light, guess, first * @plane.stride, @plane.stride, 0)
  spec sheet = Sheet { guess, first, earlier: old squares }
  spec seam = problem.layout.band_rows - problem.layout.seam_rows
  spec due = Cells { top: first, bottom: first + seam, left: 0, right: problem.layout.strips() }
  claim problem.has_measured(sheet, squares, due)

  plane = problem.layout
  proof first_is_whole(first, plane.band_rows)
  for start in 0..plane.stride by strip {
    spec at_top = Progress { stride: plane.stride, rows, start, row: 0 }

    invariant at_top.holds(before, light, last_targets)
    invariant problem.has_measured(sheet, squares, Cells { ..due, right: start / strip })
    invariant @carries(problem, guess, first, start, 0)

    for y in first - (@rows - group)..min(first + plane.band_rows, plane.rows) by group {
      spec progress = Progress { ..at_top, row: max(y - first, 0) }

      invariant progress.holds(before, light, last_targets)
      invariant problem.has_measured(sheet, squares, Cells {
        ..due,
        right: start / strip,
        ahead: y,
      })

      invariant @carries(problem, guess, first, start, progress.row)

      @drop_oldest()
      proof row_in_band(plane, first, y)
      proof sliding.has_room(@gather, @rows, @stride, @history + plane.max_indent)
      top = (y - first) * plane.stride
      if y < first or y >= plane.height or plane.seam_start(y) is not none {
        @load(plane, seams, y, start)
      } else {
        proof is_uncorrected(progress, before, light, last_targets, guess, first)
        spec so_far = Sheet { ..sheet, earlier: squares }
        @compare(
          problem,
          light[top..],
          y,
          start,
          edit squares[(y - first) * plane.strips()..],
          guess,
        )
        proof passes.measured_part(
          problem,
          so_far,
          squares,
          y,
          squares.size,
          Cells.in_strip(start, y, y + group),
        )
      }

      if y >= first {
        spec earlier = Before { light, targets: last_targets, momentum }
        passes.correct(
          @gather,
          @residual,
          momentum,
          edit light[top + start..],
          edit last_targets[top + start..],
          plane.stride,
          min(strip, plane.stride - start),
        )
        proof one_more_tile(progress, before, earlier, light, last_targets)
      }
    }

    proof one_more_strip(Progress { ..at_top, row: rows }, before, light, last_targets)
  }
}

// Runs the first pass alone, for the band that begins at row `first`, from its row `from` on. It
// goes a seam's worth of rows at a time.
pub fn compare_band(
  problem: Problem,
  light: [Light],
  first: Size,
  from: Size,
  edit seam: [F32],
  edit squares: [F32],
  guess: Snapshot,
) {
  proved require first % group == 0, first < problem.layout.rows, from % group == 0
  proved require light.size == problem.layout.plane_size(), seam.size == problem.layout.seam_size()
  proved require squares.size == problem.layout.band_rows * problem.layout.strips()
  proved require identical(light, guess)
  spec sheet = Sheet { guess, first, earlier: old squares }
  spec due = Cells {
    top: first + from,
    bottom: first + problem.layout.band_rows,
    left: 0,
    right: problem.layout.strips(),
  }

  claim problem.has_measured(sheet, squares, due)

  plane = problem.layout
  for row in from..plane.band_rows by plane.seam_rows {
    invariant row % group == 0
    invariant problem.has_measured(sheet, squares, Cells { ..due, bottom: first + row })

    count = min(plane.seam_rows, plane.band_rows - row)
    proof mul_monotonic(count, plane.seam_rows, plane.residual_size())
    proof mul_monotonic(row + count, plane.band_rows, plane.strips())
    proof sliding.remainder_in_row(count, plane.residual_size(), 0)
    spec so_far = Sheet { ..sheet, earlier: squares }
    edit residual = seam[..count * plane.residual_size()]
    compare_rows(
      problem,
      light,
      first + row,
      edit residual,
      edit squares[row * plane.strips()..],
      guess,
    )
    spec part = Cells { ..due, top: first + row, bottom: first + row + count }
    proof passes.measured_part(problem, so_far, squares, first + row, squares.size, part)
  }
}

// Runs the first pass alone, for a seam's worth of whole rows from `first`. `light` is the whole
// guess, and `squares` begins at row `first`.
fn compare_rows(
  problem: Problem,
  light: [Light],
  first: Size,
  edit residual: [F32],
  edit squares: [F32],
  guess: Snapshot,
) {
  spec count = residual.size / problem.layout.residual_size()
  proved require first % group == 0, first <= 1 << 48, count % group == 0
  proved require residual.size == count * problem.layout.residual_size()
  proved require light.size == problem.layout.plane_size(),
    squares.size >= count * problem.layout.strips()
  proved require identical(light, guess)
  spec sheet = Sheet { guess, first, earlier: old squares }
  spec due = Cells { top: first, bottom: first + count, left: 0, right: problem.layout.strips() }
  claim problem.has_measured(sheet, squares, due)

  plane = problem.layout
  stride = plane.residual_size()
  for start in 0..stride by strip {
    invariant problem.has_measured(sheet, squares, Cells { ..due, right: start / strip })
    invariant is_filled(problem, guess, first, residual, start, 0)

    for y in first..min(first + residual.size / stride, plane.height) by group {
      invariant problem.has_measured(sheet, squares, Cells {
        ..due,
        right: start / strip,
        ahead: y,
      })

      invariant is_filled(problem, guess, first, residual, start, y - first)

      proof mul_monotonic(y - first + group, count, stride)
      proof mul_monotonic(y - first + group, count, plane.strips())
      proof mul_monotonic(y + 2 * plane.margin_y, plane.rows, plane.stride)
      spec earlier = residual
      edit rows = residual[(y - first) * stride..]
      (from, to) = plane.new_columns(start)
      problem.compare(light[y * plane.stride..], y, from, to, edit rows[from..], stride, guess)
      proof one_more_group(problem, guess, first, earlier, residual, start, y - first)
      spec so_far = Sheet { ..sheet, earlier: squares }
      problem.measure(
        rows[start..],
        stride,
        y,
        start,
        edit squares[(y - first) * plane.strips()..],
        guess,
      )
      proof passes.measured_part(
        problem,
        so_far,
        squares,
        y,
        squares.size,
        Cells.in_strip(start, y, y + group),
      )
    }

    prove is_filled(problem, guess, first, residual, start + strip, 0)
  }
}
