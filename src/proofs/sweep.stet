// Why a ring stays inside its buffer, and a sweep inside its band.
part of sweep

proof fn next_group(newest: Int, rows: Int, stride: Int) {
  require stride >= 1, rows >= group, rows % group == 0
  require 0 <= newest <= (rows - group) * stride, newest % (group * stride) == 0
  claim (newest + group * stride) % (rows * stride) <= (rows - group) * stride
  claim (newest + group * stride) % (rows * stride) % (group * stride) == 0
}

proof fn first_is_whole(first: Int, band_rows: Int) {
  require first >= 0, band_rows >= 1, band_rows % group == 0, first % band_rows == 0
  claim first % group == 0
}

// Where row y is in its band, and that the band's memory holds all that its group reads and writes.
proof fn row_in_band(layout: Layout, first: Int, y: Int) {
  require 0 <= first < layout.rows,
    first % layout.band_rows == 0,
    first % group == 0,
    y % group == 0
  require first - (2 * layout.margin_y).round_up(group)
    <= y
    < min(first + layout.band_rows, layout.rows)
  claim -(1 << 50) <= (y - first) * layout.stride <= 1 << 50
  claim if 0 <= y < first { y % layout.band_rows >= layout.band_rows - layout.seam_rows }
  claim if y >= first {
    y % layout.band_rows == y - first
      and 0 <= (y - first) * layout.stride <= (layout.band_rows - group) * layout.stride
      and (y + group) * layout.stride <= layout.buffer_size()
      and 0 <= (y - first) * layout.strips() <= (layout.band_rows - group) * layout.strips()
  }

  claim if first <= y < min(first + layout.band_rows - layout.seam_rows, layout.height) {
    (y - first) * layout.stride + layout.furthest() + layout.residual_size()
      <= min(layout.band_rows * layout.stride, layout.buffer_size() - first * layout.stride)
  }

  mul_monotonic(-2 * layout.rows, y - first, layout.stride)
  if first <= y < min(first + layout.band_rows - layout.seam_rows, layout.height) {
    mul_monotonic(y + 2 * layout.margin_y, layout.rows, layout.stride)
    mul_monotonic(y - first + group + layout.seam_rows, layout.band_rows, layout.stride)
  }
}

// How far the sweep of a band of `rows` rows has got: to `row`, in the strip at column `start`.
spec data Progress { stride: Int, rows: Int, start: Int, row: Int }

spec fn Progress.has_passed(self, at: Int) -> Bool {
  opaque

  @stride > 0
    and at / @stride < @rows
    and (at % @stride < @start or (at % @stride < @start + strip and at / @stride < @row))
}

// The pixels that it has passed have been corrected once, and no others have.
spec fn Progress.holds(self, before: Before, light: [F32], targets: [F32]) -> Bool {
  every at in 0..light.size { before.leads_to(light, targets, at, @has_passed(at)) }
}

spec fn Progress.in_next_tile(self, at: Int) -> Bool {
  passes.Tile { stride: @stride, count: min(strip, @stride - @start) }.has(
    at - @row * @stride - @start
  )
}

proof fn one_more_tile(
  now: Progress,
  before: Before,
  earlier: Before,
  light: [F32],
  targets: [F32],
) {
  next = Progress { ..now, row: now.row + group }

  require 0 <= now.start < now.stride, 0 <= now.row <= now.rows - group
  require light.size == earlier.light.size, identical(earlier.momentum, before.momentum)
  require now.holds(before, earlier.light, earlier.targets)
  require every at in 0..light.size { earlier.leads_to(light, targets, at, now.in_next_tile(at)) }

  claim next.holds(before, light, targets)
}

proof fn one_more_strip(now: Progress, before: Before, light: [F32], targets: [F32]) {
  next = Progress { ..now, start: now.start + strip, row: 0 }

  require now.stride > 0, now.row == now.rows, now.holds(before, light, targets)

  claim next.holds(before, light, targets)
  claim if next.start >= now.stride { before.leads_to_first(light, targets, now.rows * now.stride) }
}

// What the sweep hasn't passed is still the guess that the round began with.
proof fn is_uncorrected(
  now: Progress,
  before: Before,
  light: [F32],
  targets: [F32],
  guess: [F32],
  first: Int,
) {
  (stride, top) = (now.stride, now.row * now.stride)

  require stride > 0, 0 <= top <= light.size, light.size == before.light.size
  require now.holds(before, light, targets),
    sliding.is_intact(before.light, guess, first * stride, stride, 0)

  claim sliding.is_intact(light[top..], guess, (first + now.row) * stride, stride, now.start)
}

// The rows from `first` have the residual up to the lead of the strip at `start`, and the first
// `done` of them have that strip's too.
spec fn is_filled(
  problem: Problem,
  guess: [F32],
  first: Int,
  buffer: [F32],
  start: Int,
  done: Int,
) -> Bool {
  (layout, stride) = (problem.layout, problem.layout.residual_size())
  every at in 0..buffer.size {
    (row, x) = (at / stride, at % stride)
    reached = if row < done { start + strip } else { start }
    not (first + row < layout.height and reached > 0 and x < reached + layout.lead())
      or identical(buffer[at], problem.residual(guess, first + row, x))
  }
}

proof fn one_more_group(
  problem: Problem,
  guess: [F32],
  first: Int,
  earlier: [F32],
  buffer: [F32],
  start: Int,
  done: Int,
) {
  (layout, stride) = (problem.layout, problem.layout.residual_size())

  require 0 <= start < stride,
    start % strip == 0,
    first >= 0,
    done >= 0,
    (first + done) % group == 0

  (from, to) = (layout.new_columns(start).0, layout.new_columns(start).1)
  corner = done * stride + from

  require 0 <= done * stride <= buffer.size - group * stride, earlier.size == buffer.size
  require every at in 0..corner { identical(buffer[at], earlier[at]) }
  require problem.has_compared(
    Pass { guess, y: first + done, start: from, earlier: earlier[corner..] },
    buffer[corner..],
    Tile { stride, count: to - from },
  )
  require is_filled(problem, guess, first, earlier, start, done)

  claim is_filled(problem, guess, first, buffer, start, done + group)
  claim problem.are_misses(guess, first + done, start, buffer[done * stride + start..], stride)

  prove every at in 0..buffer.size {
    if done <= at / stride < done + group and from <= at % stride < to {
      identical(buffer[at], problem.residual(guess, first + at / stride, at % stride))
    } else {
      identical(buffer[at], earlier[at])
    }
  } by {
    tile_in_rows(stride, done, from, to, at)
    if at >= corner {
      prove identical(buffer[corner..][at - corner], buffer[at])
        and identical(earlier[corner..][at - corner], earlier[at])
      if done <= at / stride < done + group and from <= at % stride < to {
        row = at / stride - done
        prove at - corner - row * stride == at % stride - from
        prove Tile { stride, count: to - from }.has_in(row, at - corner - row * stride)
      }
    }
  }

  prove is_filled(problem, guess, first, buffer, start, done + group)
  prove every row in 0..min(group, layout.height - first - done), x in 0..min(
    strip,
    layout.row_size - start,
  ) {
    identical(
      buffer[done * stride + start..][row * stride + layout.indents[row] + x],
      problem.miss(guess, first + done + row, start + x),
    )
  } by {
    column = start + layout.indents[row] + x
    sliding.remainder_in_row(done + row, stride, column)
    prove identical(
      buffer[(done + row) * stride + column],
      problem.residual(guess, first + done + row, column),
    )
    prove (first + done + row).floor_mod(group) == row
  }
}

proof fn tile_in_rows(stride: Int, row: Int, from: Int, to: Int, at: Int) {
  require stride > 0, row >= 0, at >= 0, 0 <= from <= to, from == to or to <= stride
  claim Tile { stride, count: to - from }.has(at - (row * stride + from))
    == (row <= at / stride < row + group and from <= at % stride < to)
}

// The ring's newest rows, which are for the group at row y in the strip at `start`.
spec data NewestRows { guess: List<F32>, y: Int, start: Int, history: Int, stride: Int }

spec fn NewestRows.suits(self, layout: Layout, rows: [F32]) -> Bool {
  0 <= @start < layout.stride
    and @start % strip == 0
    and @y >= 0
    and @y % group == 0
    and @history >= 0
    and @stride >= @history + min(strip, layout.stride.round_up(block)) + layout.lead()
    and rows.size == group * @stride
}

// This row has the residual's columns `from..to`.
spec fn NewestRows.has(self, problem: Problem, rows: [F32], row: Int, from: Int, to: Int) -> Bool {
  origin = row * @stride + @history - @start
  every at in origin + from..origin + to {
    0 <= at < rows.size and identical(rows[at], problem.residual(@guess, @y + row, at - origin))
  }
}

// The first `count` rows have all of the strip and the lead.
spec fn NewestRows.has_rows(self, problem: Problem, rows: [F32], count: Int) -> Bool {
  end = @start + min(strip + problem.layout.lead(), @stride - @history)
  every row in 0..min(count, problem.layout.height - @y) { @has(problem, rows, row, @start, end) }
}

proof fn has_new_columns(problem: Problem, newest: NewestRows, earlier: [F32], rows: [F32]) {
  require newest.suits(problem.layout, rows), earlier.size == rows.size

  (from, to) =
    (problem.layout.new_columns(newest.start).0, problem.layout.new_columns(newest.start).1)
  corner = newest.history + from - newest.start
  tile = Tile { stride: newest.stride, count: to - from }

  require problem.has_compared(
    Pass { guess: newest.guess, y: newest.y, start: from, earlier: earlier[corner..] },
    rows[corner..],
    tile,
  )

  claim every row in 0..group { newest.has(problem, rows, row, from, to) }
}

proof fn has_misses(problem: Problem, newest: NewestRows, rows: [F32]) {
  layout = problem.layout

  require newest.suits(layout, rows), newest.has_rows(problem, rows, group)

  claim problem.are_misses(
    newest.guess,
    newest.y,
    newest.start,
    rows[newest.history..],
    newest.stride,
  )

  prove every row in 0..min(group, layout.height - newest.y), x in 0..min(
    strip,
    layout.row_size - newest.start,
  ) {
    identical(
      rows[newest.history..][row * newest.stride + layout.indents[row] + x],
      problem.miss(newest.guess, newest.y + row, newest.start + x),
    )
  } by {
    column = layout.indents[row] + x
    prove identical(
      rows[row * newest.stride + newest.history + column],
      problem.residual(newest.guess, newest.y + row, newest.start + column),
    )
  }
}

spec fn Ring.carries(
  self,
  problem: Problem,
  guess: [F32],
  first: Int,
  start: Int,
  done: Int,
) -> Bool {
  is_carried(problem, guess, first, @carried, @history, start, done)
}

// Each row above the seam carries the lead of the strip at `start`, or if it's one of the first
// `done`, of the next strip.
spec fn is_carried(
  problem: Problem,
  guess: [F32],
  first: Int,
  carried: [F32],
  history: Int,
  start: Int,
  done: Int,
) -> Bool {
  (layout, size) = (problem.layout, history + problem.layout.lead())
  size <= 0 or every at in 0..carried.size {
    (row, x) = (at / size, at % size - history)
    next = if row < done { start + strip } else { start }
    not (row < min(layout.band_rows - layout.seam_rows, layout.height - first)
        and x >= 0
        and 0 < next < layout.stride)
      or identical(carried[at], problem.residual(guess, first + row, next + x))
  }
}

spec fn are_joined(
  layout: Layout,
  start: Int,
  history: Int,
  row: Int,
  new: [F32],
  cells: [F32],
  had: [F32],
  carried: [F32],
) -> Bool {
  require 0 <= start < layout.stride, start % strip == 0, history >= 0

  (size, end) = (history + layout.lead(), history + layout.new_columns(start).1 - start)
  new.size == cells.size
    and had.size == carried.size
    and (every at in history..cells.size {
      if start > 0 and at < size {
        identical(some(cells[at]), had.get(row * size + at))
      } else {
        identical(cells[at], if at < end { new[at] } else { 0.0 })
      }
    })
    and every at in 0..carried.size {
      if start + strip < layout.stride and 0 <= at - row * size < size {
        identical(some(carried[at]), cells.get(strip + at - row * size))
      } else {
        identical(carried[at], had[at])
      }
    }
}

proof fn one_more_join(
  problem: Problem,
  newest: NewestRows,
  row: Int,
  top: Int,
  earlier: [F32],
  rows: [F32],
  had: [F32],
  carried: [F32],
) {
  (layout, guess, start, history) = (problem.layout, newest.guess, newest.start, newest.history)
  (y, size, left) = (newest.y + row, history + layout.lead(), row * newest.stride)

  require newest.suits(layout, rows), earlier.size == rows.size
  require 0 <= row < group, 0 <= top, top + row < layout.band_rows - layout.seam_rows

  (from, to) = (layout.new_columns(start).0, layout.new_columns(start).1)
  (new, cells) = (earlier[left..left + newest.stride], rows[left..left + newest.stride])

  require newest.has(problem, earlier, row, from, to), newest.has_rows(problem, earlier, row)
  require every at in 0..left { identical(rows[at], earlier[at]) }
  require are_joined(layout, start, history, top + row, new, cells, had, carried)
  require is_carried(problem, guess, newest.y - top, had, history, start, top + row)

  claim newest.has_rows(problem, rows, row + 1)
  claim is_carried(problem, guess, newest.y - top, carried, history, start, top + row + 1)

  width = min(strip + layout.lead(), newest.stride - history)
  prove every at in history..history + width {
    y >= layout.height or identical(cells[at], problem.residual(guess, y, at - history + start))
  } by {
    if (start == 0 or at >= size) and at < history + to - start {
      prove identical(new[at], earlier[left + at])
    }
  }

  prove every at in left + history..left + history + width {
    y >= layout.height
      or identical(rows[at], problem.residual(guess, y, at - (left + history - start)))
  } by {
    prove identical(rows[at], cells[at - left])
  }

  prove every done in 0..min(row, layout.height - newest.y) {
    newest.has(problem, rows, done, start, start + width)
  } by {
    prove newest.has(problem, earlier, done, start, start + width)
    mul_monotonic(done + 1, row, newest.stride)
  }

  if size > 0 {
    prove every at in 0..carried.size {
      x = at - (top + row) * size
      (0 <= x < size) == (at / size == top + row) and (at / size != top + row or at % size == x)
    } by {
      sliding.remainder_in_row(top + row, size, at - (top + row) * size)
    }
  }
}
