// Takes a band of the guess through both passes in one trip through memory.
//
// A pixel is corrected from the residual above it and to its left, which is also all of the
// residual that it's blurred into. So once the first pass has gone by, the pixel can be corrected
// in place, and only the last few rows and columns of the residual have to be kept.
must only panic explicitly

part proofs/sweep

import ./blur { Blur }
import ./layout { Layout, groups_divide_bands, stride_for, strip }
import ./passes { Before, Cells, Light, Pass, Problem, Sheet, Snapshot, Tile }
import ./sliding { Stencil, block, group, lanes }

// The rows of the residual that a group's correction needs, in one strip, as a ring buffer.
pub type Ring {
  // Each row has `history` columns from before the strip, then the strip's, and then the lead.
  history: Size,
  stride: Size,
  rows: Size,
  // The newest group of rows begins at `newest`. The next one replaces the oldest.
  residual: List<F32>,
  newest: Size,
  gather: Stencil,
  // The history and the lead, which the next strip needs again, for each row of the band.
  carried: List<F32>,
  pub readonly layout: ProofOnly<Layout>,  // the one that it was made for
}
  claim 0 <= @history - (2 * @layout.margin_x + @layout.max_indent) < lanes
  claim 0
    <= @stride - (@history + min(strip, @layout.stride.round_up(block)) + @layout.lead())
    < 2 * lanes
  claim @rows == (2 * @layout.margin_y).round_up(group) + group
  claim @residual.size == @rows * @stride and @newest + group * @stride <= @residual.size
  claim @newest % (group * @stride) == 0
  claim @gather.furthest < @residual.size
    and @gather.stays_left_of(@history + @layout.max_indent, @stride)
  claim @layout.stride <= strip or @carried.size == @layout.band_rows * (@history + @layout.lead())

pub fn Ring.new(problem: Problem, shape: Blur) -> Ring {
  proved require problem.layout.is_for(problem.photo, shape)
  claim identical(result.layout, problem.layout)

  layout = problem.layout
  history = (2 * layout.margin_x + layout.max_indent).round_up(lanes)
  stride = stride_for(history + min(strip, layout.stride.round_up(block)) + layout.lead())
  rows = (2 * layout.margin_y).round_up(group) + group
  (top, left) = (rows - group - 2 * layout.margin_y, history - 2 * layout.margin_x)
  carried_rows = if layout.stride > strip { layout.band_rows } else { 0 }
  prove stride <= 2 * layout.stride + 5 * block
  proof product_grows(rows + group, stride, 3 * layout.rows, 2 * layout.stride + 5 * block)
  proof product_grows(carried_rows, history + layout.lead(), layout.rows, layout.stride + 3 * block)
  proof sliding.remainder_in_row(rows / group - 1, group * stride, 0)
  Ring {
    history,
    stride,
    rows,
    residual: List.filled(rows * stride, F32(0)),
    newest: (rows - group) * stride,
    gather: Stencil(shape, :gather, problem.photo.channels, stride, layout.indents, top, left),
    carried: List.filled(carried_rows * (history + layout.lead()), F32(0)),
    layout: proof_only(layout),
  }
}

fn Ring.drop_oldest(edit self) {
  proof next_group(@newest, @rows, @stride)
  @newest = (@newest + group * @stride) % @residual.size
  @gather.turn(@rows, @stride)
}

// Takes the group at row y from the seams, or as zeros if it's outside the photo.
fn Ring.load(edit self, layout: Layout, seams: [F32], y: Int, start: Size) {
  proved require identical(@layout, layout), seams.size == layout.bands() * layout.seam_size()
  proved require y % group == 0, start % strip == 0, start < layout.stride
  proved require y < 0
    or y >= layout.height
    or y % layout.band_rows >= layout.band_rows - layout.seam_rows

  edit rows = @residual[@newest..][..group * @stride]
  rows.fill(0.0)
  if y < 0 or y >= layout.height { return }

  seam = seams[layout.seam_start(y) else never..]
  left = start - @history
  (from, to) = (max(left, 0), min(start + strip + layout.lead(), layout.residual_size()))
  if from >= to { return }
  for row in 0..group {
    rows[row * @stride + from - left..][..to - from].copy_from(
      seam[row * layout.residual_size()..][from..to]
    )
  }
}

// Runs the first pass for the group at row y, where `light` and `squares` begin.
fn Ring.compare(
  edit self,
  problem: Problem,
  light: [Light],
  y: Size,
  start: Size,
  edit squares: [F32],
  guess: Snapshot,
) {
  proved require identical(@layout, problem.layout), y < @layout.height, y % group == 0
  proved require start % strip == 0,
    start < @layout.stride,
    squares.size >= group * @layout.strips()
  proved require @layout.furthest() + @layout.residual_size() <= light.size
  spec top = y % problem.layout.band_rows
  proved require problem.sees(light, guess, y, start), @carries(problem, guess, y - top, start, top)
  proved require top < @layout.band_rows - @layout.seam_rows
  claim @carries(problem, guess, y - top, start, top + group)
  spec sheet = Sheet { guess, first: y, earlier: old squares }
  claim problem.has_measured(sheet, squares, Cells.in_strip(start, y, y + group))

  (layout, history, stride) = (problem.layout, @history, @stride)
  proof groups_divide_bands(y, layout.band_rows)
  proof mul_monotonic(top + group, layout.band_rows, history + layout.lead())
  proof product_grows(
    layout.band_rows,
    history + layout.lead(),
    layout.rows,
    layout.stride + 3 * block,
  )
  edit rows = @residual[@newest..][..group * stride]
  (from, to) = layout.new_columns(start)
  spec newest = NewestRows { guess, y, start, history, stride }
  spec unset = rows
  problem.compare(light, y, from, to, edit rows[history + from - start..], stride, guess)
  proof has_new_columns(problem, newest, unset, rows)
  spec compared = rows
  for row in 0..group {
    invariant every at in row * stride..rows.size { identical(rows[at], compared[at]) }
    invariant newest.has_rows(problem, rows, row)
    invariant @carried.size == (old @carried).size
    invariant is_carried(problem, guess, y - top, @carried, history, start, top + row)

    spec earlier = (rows, @carried)
    join_strips(
      layout,
      start,
      history,
      to,
      y % layout.band_rows + row,
      edit rows.chunk(row, stride),
      edit @carried,
    )
    proof one_more_join(problem, newest, row, top, earlier.0, rows, earlier.1, @carried)
  }

  proof has_misses(problem, newest, rows)
  problem.measure(rows[history..], stride, y, start, edit squares, guess)
}

// Completes a row of the band whose new columns end at `to`. It takes the columns before them from
// the last strip, and leaves its own last ones for the next.
inline fn join_strips(
  layout: Layout,
  start: Size,
  history: Size,
  to: Size,
  row: Size,
  edit cells: [F32],
  edit carried: [F32],
) {
  spec shared = history + layout.lead()
  proved require start % strip == 0, start < layout.stride, to == layout.new_columns(start).1
  proved require cells.size >= shared + min(strip, layout.stride.round_up(block))
  proved require 0 <= row * shared <= 1 << 52,
    layout.stride <= strip or row * shared + shared <= carried.size
  claim are_joined(layout, start, history, row, old cells, cells, old carried, carried)

  cells[history + to - start..].fill(0.0)

  size = history + layout.lead()
  at = row * size
  if start == 0 {
    cells[..history].fill(0.0)
  } else {
    cells[..size].copy_from(carried[at..at + size])
  }

  if start + strip < layout.stride { carried[at..at + size].copy_from(cells[strip..strip + size]) }
}

// Compares and corrects the band that begins at row `first`. The seams have to be compared already.
pub fn Ring.sweep(
  edit self,
  problem: Problem,
  seams: [F32],
  momentum: F32,
  first: Size,
  edit light: [Light],
  edit last_targets: [F32],
  edit squares: [F32],
  guess: Snapshot,
) {
  proved require identical(@layout, problem.layout),
    first < @layout.rows,
    first % @layout.band_rows == 0
  proved require seams.size == @layout.bands() * @layout.seam_size()
  proved require light.size
    == min(@layout.band_rows * @layout.stride, @layout.buffer_size() - first * @layout.stride)
  proved require last_targets.size == light.size,
    squares.size == @layout.band_rows * @layout.strips()

  // Each pixel of the band is corrected exactly once.
  spec before = Before { light: old light, targets: old last_targets, momentum }
  spec rows = min(problem.layout.band_rows, problem.layout.rows - first)
  claim before.leads_to_first(light, last_targets, rows * problem.layout.stride)

  // Each row above the seam is measured as it was before the round.
  proved require sliding.is_intact(light, guess, first * @layout.stride, @layout.stride, 0)
  spec sheet = Sheet { guess, first, earlier: old squares }
  spec seam = problem.layout.band_rows - problem.layout.seam_rows
  spec due = Cells { top: first, bottom: first + seam, left: 0, right: problem.layout.strips() }
  claim problem.has_measured(sheet, squares, due)

  layout = problem.layout
  proof first_is_whole(first, layout.band_rows)
  for start in 0..layout.stride by strip {
    spec at_top = Progress { stride: layout.stride, rows, start, row: 0 }

    invariant at_top.holds(before, light, last_targets)
    invariant problem.has_measured(sheet, squares, Cells { ..due, right: start / strip })
    invariant @carries(problem, guess, first, start, 0)

    for y in first - (@rows - group)..min(first + layout.band_rows, layout.rows) by group {
      spec progress = Progress { ..at_top, row: max(y - first, 0) }

      invariant progress.holds(before, light, last_targets)
      invariant problem.has_measured(sheet, squares, Cells {
        ..due,
        right: start / strip,
        ahead: y,
      })

      invariant @carries(problem, guess, first, start, progress.row)

      @drop_oldest()
      proof row_in_band(layout, first, y)
      proof sliding.has_room(@gather, @rows, @stride, @history + layout.max_indent)
      top = (y - first) * layout.stride
      if y < first or y >= layout.height or layout.seam_start(y) is not none {
        @load(layout, seams, y, start)
      } else {
        proof is_uncorrected(progress, before, light, last_targets, guess, first)
        spec so_far = Sheet { ..sheet, earlier: squares }
        @compare(
          problem,
          light[top..],
          y,
          start,
          edit squares[(y - first) * layout.strips()..],
          guess,
        )
        proof passes.measured_part(
          problem,
          so_far,
          squares,
          y,
          squares.size,
          Cells.in_strip(start, y, y + group),
        )
      }

      if y >= first {
        spec earlier = Before { light, targets: last_targets, momentum }
        passes.correct(
          @gather,
          @residual,
          momentum,
          edit light[top + start..],
          edit last_targets[top + start..],
          layout.stride,
          min(strip, layout.stride - start),
        )
        proof one_more_tile(progress, before, earlier, light, last_targets)
      }
    }

    proof one_more_strip(Progress { ..at_top, row: rows }, before, light, last_targets)
  }
}

// Runs the first pass alone, for the band that begins at row `first`, from its row `from` on. It
// goes a seam's worth of rows at a time.
pub fn compare_band(
  problem: Problem,
  light: [Light],
  first: Size,
  from: Size,
  edit seam: [F32],
  edit squares: [F32],
  guess: Snapshot,
) {
  proved require first % group == 0, first < problem.layout.rows, from % group == 0
  proved require light.size == problem.layout.buffer_size(), seam.size == problem.layout.seam_size()
  proved require squares.size == problem.layout.band_rows * problem.layout.strips()
  proved require identical(light, guess)
  spec sheet = Sheet { guess, first, earlier: old squares }
  spec due = Cells {
    top: first + from,
    bottom: first + problem.layout.band_rows,
    left: 0,
    right: problem.layout.strips(),
  }

  claim problem.has_measured(sheet, squares, due)

  layout = problem.layout
  for row in from..layout.band_rows by layout.seam_rows {
    invariant row % group == 0
    invariant problem.has_measured(sheet, squares, Cells { ..due, bottom: first + row })

    count = min(layout.seam_rows, layout.band_rows - row)
    proof mul_monotonic(count, layout.seam_rows, layout.residual_size())
    proof mul_monotonic(row + count, layout.band_rows, layout.strips())
    proof sliding.remainder_in_row(count, layout.residual_size(), 0)
    spec so_far = Sheet { ..sheet, earlier: squares }
    edit residual = seam[..count * layout.residual_size()]
    compare_rows(
      problem,
      light,
      first + row,
      edit residual,
      edit squares[row * layout.strips()..],
      guess,
    )
    spec part = Cells { ..due, top: first + row, bottom: first + row + count }
    proof passes.measured_part(problem, so_far, squares, first + row, squares.size, part)
  }
}

// Runs the first pass alone, for a seam's worth of whole rows from `first`. `light` is the whole
// guess, and `squares` begins at row `first`.
fn compare_rows(
  problem: Problem,
  light: [Light],
  first: Size,
  edit residual: [F32],
  edit squares: [F32],
  guess: Snapshot,
) {
  spec count = residual.size / problem.layout.residual_size()
  proved require first % group == 0, first <= 1 << 48, count % group == 0
  proved require residual.size == count * problem.layout.residual_size()
  proved require light.size == problem.layout.buffer_size(),
    squares.size >= count * problem.layout.strips()
  proved require identical(light, guess)
  spec sheet = Sheet { guess, first, earlier: old squares }
  spec due = Cells { top: first, bottom: first + count, left: 0, right: problem.layout.strips() }
  claim problem.has_measured(sheet, squares, due)

  layout = problem.layout
  stride = layout.residual_size()
  for start in 0..stride by strip {
    invariant problem.has_measured(sheet, squares, Cells { ..due, right: start / strip })
    invariant is_filled(problem, guess, first, residual, start, 0)

    for y in first..min(first + residual.size / stride, layout.height) by group {
      invariant problem.has_measured(sheet, squares, Cells {
        ..due,
        right: start / strip,
        ahead: y,
      })

      invariant is_filled(problem, guess, first, residual, start, y - first)

      proof mul_monotonic(y - first + group, count, stride)
      proof mul_monotonic(y - first + group, count, layout.strips())
      proof mul_monotonic(y + 2 * layout.margin_y, layout.rows, layout.stride)
      spec earlier = residual
      edit rows = residual[(y - first) * stride..]
      (from, to) = layout.new_columns(start)
      problem.compare(light[y * layout.stride..], y, from, to, edit rows[from..], stride, guess)
      proof one_more_group(problem, guess, first, earlier, residual, start, y - first)
      spec so_far = Sheet { ..sheet, earlier: squares }
      problem.measure(
        rows[start..],
        stride,
        y,
        start,
        edit squares[(y - first) * layout.strips()..],
        guess,
      )
      proof passes.measured_part(
        problem,
        so_far,
        squares,
        y,
        squares.size,
        Cells.in_strip(start, y, y + group),
      )
    }

    prove is_filled(problem, guess, first, residual, start + strip, 0)
  }
}
