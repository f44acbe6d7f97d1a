// Why a tap stays in its column as the stencil turns.
part of sliding

pub proof fn remainder_in_row(row: Int, stride: Int, column: Int) {
  claim if row >= 0 and 0 <= column < stride {
    (row * stride + column) % stride == column and (row * stride + column) / stride == row
  }
}

proof fn turning_keeps_column(offset: Int, rows: Int, stride: Int) {
  require stride >= 1, offset >= 0
  claim (offset + group * stride) % stride == offset % stride
  claim if offset + group * stride >= rows * stride {
    (offset + group * stride - rows * stride) % stride == offset % stride
  }

  remainder_in_row(offset / stride + group, stride, offset % stride)
  remainder_in_row(offset / stride + group - rows, stride, offset % stride)
}

// Every tap has the rest of its row to read.
pub proof fn has_room(stencil: Stencil, rows: Int, stride: Int, column: Int) {
  require stencil.stays_left_of(column, stride), stencil.furthest < rows * stride, column >= 0
  claim stencil.furthest <= (rows - 1) * stride + column

  prove stencil.furthest % stride <= column
  prove stencil.furthest / stride <= rows - 1

  mul_monotonic(stencil.furthest / stride, rows - 1, stride)
}
