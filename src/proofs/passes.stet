// Lemmas on the two passes.
part of passes

pub proof fn one_more_row(problem: Problem, earlier: [F32], light: [F32], y: Int) {
  (photo, layout) = (problem.photo, problem.layout)
  top = (y + layout.margin_y) * layout.stride

  require y >= -layout.margin_y,
    light.size == earlier.size,
    layout.rows * layout.stride <= light.size
  require problem.holds_photo(earlier, y * layout.row_size)
  require every at in 0..min(top, light.size) { identical(light[at], earlier[at]) }
  require if 0 <= y < layout.height {
    start = top + layout.indents[(y + layout.margin_y) % group] + layout.margin_x
    start + layout.row_size <= light.size
      and (y + 1) * layout.row_size <= photo.count()
      and every x in 0..layout.row_size {
        identical(light[start + x], F32(photo.level(y * layout.row_size + x)))
      }
  }

  claim problem.holds_photo(light, (y + 1) * layout.row_size)

  prove photo.count() == layout.height * layout.row_size
}

// `light` is the guess from its row y on, and nothing from this column on has been corrected yet.
pub spec fn Problem.sees(self, light: [F32], guess: [F32], y: Int, column: Int) -> Bool {
  sliding.is_intact(light, guess, y * @layout.stride, @layout.stride, column)
}

// The first pass, for the group at row y from column `start`, in a buffer that held `earlier`.
pub spec data Pass { guess: List<F32>, y: Int, start: Int, earlier: List<F32> }

// Column x of the residual's row y, which begins with its indent.
pub spec fn Problem.residual(self, guess: [F32], y: Int, x: Int) -> F32 {
  opaque

  @miss(guess, y, x - @layout.indents[y.floor_mod(group)])
}

// The tile holds the residual, and the rest of the buffer is as it was.
pub spec fn Problem.has_compared(self, pass: Pass, buffer: [F32], tile: Tile) -> Bool {
  is_same_outside(pass.earlier, buffer, tile) and every row in 0..group, at in 0..buffer.size {
    x = at - row * tile.stride
    not tile.has_in(row, x)
      or identical(buffer[at], @residual(pass.guess, pass.y + row, pass.start + x))
  }
}

spec fn is_same_outside(earlier: [F32], buffer: [F32], tile: Tile) -> Bool {
  earlier.size == buffer.size
    and every at in 0..buffer.size { tile.has(at) or identical(buffer[at], earlier[at]) }
}

spec fn holds_sums(
  buffer: [F32],
  stride: Int,
  sums: [sliding.Sums; group],
  from: Int,
  to: Int,
) -> Bool {
  every row in 0..group, at in 0..buffer.size {
    i = at - row * stride
    not (from <= row < to and 0 <= i < block)
      or identical(buffer[at], sums[row][i / lanes][i % lanes])
  }
}

proof fn block_is_blurred(
  problem: Problem,
  light: [F32],
  guess: [F32],
  y: Int,
  at: Int,
  blurred: [sliding.Sums; group],
) {
  layout = problem.layout

  require y >= 0, y % group == 0, at >= 0, layout.furthest() + at + block <= light.size
  require problem.sees(light, guess, y, at - layout.max_indent)
  require every row in 0..group, v in 0..vectors, k in 0..lanes {
    identical(blurred[row][v][k], problem.spread.sum(light[at..], row, v * lanes + k))
  }

  claim every row in 0..group, i in 0..block {
    x = at - layout.indents[row] + i
    identical(
      problem.miss(guess, y + row, x),
      problem.photo_minus(y + row, x, blurred[row][i / lanes][i % lanes]),
    )
  } by {
    if 0 <= at - layout.indents[row] + i < layout.row_size {
      sliding.sum_is_intact(
        problem.spread,
        light,
        guess,
        y * layout.stride,
        layout.stride,
        layout.indents,
        layout.max_indent + 2 * layout.margin_x,
        at - layout.max_indent,
        row,
        at,
        i,
      )
    }
  }
}

proof fn row_inside(
  problem: Problem,
  guess: [F32],
  y: Int,
  left: Int,
  blurred: sliding.Sums,
  cells: [F32],
) {
  (photo, layout) = (problem.photo, problem.layout)
  first = y * layout.row_size + left

  require 0 <= y < layout.height, 0 <= left <= layout.row_size - block, cells.size == block
  require 0 <= first, (first + block) * photo.depth() <= photo.end - photo.start

  bytes = photo.file[photo.start..photo.end][first * photo.depth()..]

  require every i in 0..block {
    sum = blurred[i / lanes][i % lanes]
    identical(cells[i], F32(netpbm.level_in(bytes, photo.depth(), i)) - sum)
      and identical(problem.miss(guess, y, left + i), problem.photo_minus(y, left + i, sum))
  }

  claim every i in 0..block { identical(cells[i], problem.miss(guess, y, left + i)) }
}

proof fn one_more_row_of_block(
  problem: Problem,
  pass: Pass,
  earlier: [F32],
  buffer: [F32],
  stride: Int,
  row: Int,
) {
  require 0 <= row < group, pass.y >= 0, pass.y % group == 0
  require block <= stride, row * stride + block <= buffer.size, earlier.size == buffer.size
  require problem.has_compared(pass, earlier, Tile { stride, count: 0, ahead: row, more: block })
  require every at in 0..buffer.size {
    0 <= at - row * stride < block or identical(buffer[at], earlier[at])
  }

  require every i in 0..block {
    identical(
      buffer[row * stride + i],
      problem.miss(pass.guess, pass.y + row, pass.start - problem.layout.indents[row] + i),
    )
  }

  claim problem.has_compared(pass, buffer, Tile { stride, count: 0, ahead: row + 1, more: block })
}

proof fn one_more_block(
  problem: Problem,
  pass: Pass,
  earlier: [F32],
  buffer: [F32],
  stride: Int,
  at: Int,
) {
  count = at - pass.start

  require 0 <= count <= min(stride, buffer.size) - block, earlier.size == buffer.size
  require problem.has_compared(pass, earlier, Tile { stride, count })
  require every i in 0..count { identical(buffer[i], earlier[i]) }
  require problem.has_compared(
    Pass { ..pass, start: at, earlier: earlier[count..] },
    buffer[count..],
    Tile { stride, count: block },
  )

  claim problem.has_compared(pass, buffer, Tile { stride, count: count + block })

  prove every i in count..buffer.size {
    Tile { stride, count: block }.has(i - count) or identical(buffer[i], earlier[i])
  }

  prove every row in 0..group, i in count..buffer.size {
    not (0 <= i - count - row * stride < block)
      or identical(
        buffer[i],
        problem.residual(pass.guess, pass.y + row, pass.start + (i - row * stride)),
      )
  }
}

// The squares from row `first` on, which held `earlier`.
pub spec data Sheet { guess: List<F32>, first: Int, earlier: List<F32> }

// Rows `top..bottom` of the strips numbered `left..right`, and the next strip's down to row
// `ahead`.
pub spec data Cells { top: Int, bottom: Int, left: Int, right: Int, ahead: Int = 0 }

pub spec fn Cells.in_strip(start: Int, top: Int, bottom: Int) -> Cells {
  Cells { top, bottom, left: start / strip, right: start / strip + 1 }
}

pub spec fn Cells.has(self, y: Int, number: Int) -> Bool {
  @top <= y < @bottom and @left <= number < @right + if y < @ahead { 1 } else { 0 }
}

// Those cells are right, and any other is either right or as it was.
pub spec fn Problem.has_measured(self, sheet: Sheet, squares: [F32], due: Cells) -> Bool {
  sheet.earlier.size == squares.size
    and every at in 0..squares.size { @is_measured(sheet, squares, due, at) }
}

spec fn Problem.is_measured(self, sheet: Sheet, squares: [F32], due: Cells, at: Int) -> Bool {
  require 0 <= at < squares.size, sheet.earlier.size == squares.size

  (y, number) = (sheet.first + at / @layout.strips(), at % @layout.strips())
  is_due = y < @layout.height and due.has(y, number)
  identical(@square(sheet.guess, y, number), squares[at])
    or (not is_due and identical(squares[at], sheet.earlier[at]))
}

proof fn is_the_square(problem: Problem, guess: [F32], y: Int, number: Int, misses: [F32]) {
  require misses.size == min(strip, problem.layout.row_size - number * strip)
  require every x in 0..misses.size {
    identical(misses[x], problem.miss(guess, y, number * strip + x))
  }

  claim identical(problem.square(guess, y, number), squared(misses))
}

proof fn one_more_square(
  problem: Problem,
  sheet: Sheet,
  earlier: [F32],
  squares: [F32],
  row: Int,
  start: Int,
) {
  (strips, y) = (problem.layout.strips(), sheet.first + row)
  cell = row * strips + start / strip

  require sheet.first >= 0,
    row >= 0,
    0 <= start < problem.layout.row_size,
    0 <= cell < squares.size,
    earlier.size == squares.size
  require problem.has_measured(sheet, earlier, Cells.in_strip(start, sheet.first, y))
  require every at in 0..squares.size { at == cell or identical(squares[at], earlier[at]) }
  require identical(problem.square(sheet.guess, y, start / strip), squares[cell])

  claim problem.has_measured(sheet, squares, Cells.in_strip(start, sheet.first, y + 1))
}

// What was measured in the rows from `top` to `end` is measured in the whole sheet.
pub proof fn measured_part(
  problem: Problem,
  sheet: Sheet,
  squares: [F32],
  top: Int,
  end: Int,
  due: Cells,
) {
  strips = problem.layout.strips()
  from = (top - sheet.first) * strips

  require top >= sheet.first, 0 <= from <= end <= squares.size, sheet.earlier.size == squares.size
  require top <= due.top, end == squares.size or (due.bottom - sheet.first) * strips <= end
  require every at in 0..squares.size {
    from <= at < end or identical(squares[at], sheet.earlier[at])
  }

  require problem.has_measured(
    Sheet { ..sheet, first: top, earlier: sheet.earlier[from..end] },
    squares[from..end],
    due,
  )

  claim problem.has_measured(sheet, squares, due)
}

// The rows of the residual that begin at the strip at `start` have its misses, after their indents.
pub spec fn Problem.are_misses(
  self,
  guess: [F32],
  y: Int,
  start: Int,
  rows: [F32],
  stride: Int,
) -> Bool {
  every row in 0..min(group, @layout.height - y), x in 0..min(strip, @layout.row_size - start) {
    at = row * stride + @layout.indents[row] + x
    0 <= at < rows.size and identical(rows[at], @miss(guess, y + row, start + x))
  }
}

pub spec fn Problem.is_point(self) -> Bool {
  @layout.margin_x == 0
    and @layout.margin_y == 0
    and @layout.max_indent == 0
    and @spread.copies(@layout.stride)
}

// The prover can't follow the loops of `math.dot` and `math.sum`, so this is left to a test.
pub spec fn zeros_add_up_to_zero() -> Bool {
  (every xs: List<F32> {
    not (every x in xs { x == 0.0 }) or squared(xs) == 0.0
  })
    and every xs: List<F64> {
      not (every x in xs { x == 0.0 }) or math.sum(xs) == 0.0
    }
}

proof fn level_less_itself(level: u16) { claim F32(level) - F32(level).mul_add(1.0, 0.0) == 0.0 }

// Blurring the photo by a single point misses nothing.
proof fn point_misses_nothing(problem: Problem, guess: [F32], y: Int, x: Int) {
  require problem.is_point(), problem.holds_photo(guess, problem.photo.count())
  claim problem.miss(guess, y, x) == 0.0

  (layout, i) = (problem.layout, y * problem.layout.row_size + x)
  if 0 <= y < layout.height and 0 <= x < layout.row_size and 0 <= i < problem.photo.count() {
    row = y.floor_mod(group)
    sliding.remainder_in_row(y, layout.row_size, x)
    prove layout.indents[row] == 0 and layout.place(i) == y * layout.stride + x
    sliding.sum_of_copy(problem.spread, layout.stride, guess, row, (y - row) * layout.stride + x)
    level_less_itself(problem.photo.level(i))
  }
}

pub proof fn point_has_no_square(problem: Problem, guess: [F32], y: Int, number: Int) {
  require problem.is_point(),
    problem.holds_photo(guess, problem.photo.count()),
    zeros_add_up_to_zero()
  claim problem.square(guess, y, number) == 0.0

  size = (problem.layout.row_size - number * strip).clamp(0, strip)
  misses = range_list(0, size).map(x => problem.miss(guess, y, number * strip + x))
  prove every x in 0..size { misses[x] == 0.0 } by {
    point_misses_nothing(problem, guess, y, number * strip + x)
  }
}
