// Lemmas on where a stencil reads, and on its sums.
part of sliding

pub proof fn remainder_in_row(row: Int, stride: Int, column: Int) {
  claim if row >= 0 and 0 <= column < stride {
    (row * stride + column) % stride == column and (row * stride + column) / stride == row
  }
}

// Every tap has the rest of its row to read.
pub proof fn has_room(stencil: Stencil, rows: Int, stride: Int, column: Int) {
  require stencil.stays_left_of(column, stride), stencil.furthest < rows * stride, column >= 0
  claim stencil.furthest <= (rows - 1) * stride + column
}

// A sum only depends on what its lit taps read.
proof fn same_taps_same_sum(taps: [Tap], count: Int, row: Int, a: [F32], i: Int, b: [F32], j: Int) {
  require count <= taps.size, 0 <= row < group
  require every tap in taps {
    not tap.is_lit(row) or identical(a.get(tap.offset + i), b.get(tap.offset + j))
  }

  claim identical(sum_of(taps, count, a, row, i), sum_of(taps, count, b, row, j))
  decreases count

  if count > 0 { same_taps_same_sum(taps, count - 1, row, a, i, b, j) }
}

// `part` is `whole` from `top` on, except perhaps for the columns to the left of this one.
pub spec fn is_intact(part: [F32], whole: [F32], top: Int, stride: Int, column: Int) -> Bool {
  stride > 0
    and 0 <= top <= whole.size - part.size
    and every at in 0..part.size { at % stride < column or identical(part[at], whole[top + at]) }
}

// The sum for column x isn't changed by what has happened to the left of it.
pub proof fn sum_is_intact(
  stencil: Stencil,
  part: [F32],
  whole: [F32],
  top: Int,
  stride: Int,
  indents: Indents,
  reach: Int,
  column: Int,
  row: Int,
  at: Int,
  i: Int,
) {
  require 0 <= row < group, 0 <= at, 0 <= i, stencil.furthest + at + i < part.size

  x = at + i - indents[row]

  require is_intact(part, whole, top, stride, column), stencil.reads_up_to(reach, stride, indents)
  require 0 <= x, column <= x, reach + x < stride

  claim identical(stencil.sum(part[at..], row, i), stencil.sum(whole, row, top + at + i))

  same_taps_same_sum(stencil.taps, stencil.taps.size, row, part[at..], i, whole, top + at + i)
}

// Each row of a block takes its own row of the source, with a weight of 1.
pub spec fn Stencil.copies(self, stride: Int) -> Bool { are_copies(@taps, group, stride) }

spec fn are_copies(taps: [Tap], count: Int, stride: Int) -> Bool {
  taps.size == count <= group and every row in 0..count {
    taps[row].offset == row * stride
      and taps[row].lit == u32(1) << row
      and taps[row].weights[row] == 1.0
  }
}

pub proof fn sum_of_copy(stencil: Stencil, stride: Int, source: [F32], row: Int, i: Int) {
  require stencil.copies(stride), 0 <= row < group, 0 <= row * stride + i < source.size
  claim identical(stencil.sum(source, row, i), source[row * stride + i].mul_add(1.0, 0.0)) by {
    unfold sum_of(stencil.taps, group, source, row, i) 5
  }
}
