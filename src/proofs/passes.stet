// Lemmas on the two passes.
part of passes

pub proof fn one_more_row(problem: Problem, earlier: [F32], light: [F32], y: Int) {
  (photo, plane) = (problem.photo, problem.layout)
  top = (y + plane.margin_y) * plane.stride

  require y >= -plane.margin_y, light.size == earlier.size, plane.rows * plane.stride <= light.size
  require problem.is_drawn(earlier, y * plane.row_size)
  require every at in 0..min(top, light.size) { identical(light[at], earlier[at]) }
  require if 0 <= y < plane.height {
    start = top + plane.indents[(y + plane.margin_y) % group] + plane.margin_x
    start + plane.row_size <= light.size
      and (y + 1) * plane.row_size <= photo.count()
      and every x in 0..plane.row_size {
        identical(light[start + x], F32(photo.level(y * plane.row_size + x)))
      }
  }

  claim problem.is_drawn(light, (y + 1) * plane.row_size)

  prove photo.count() == plane.height * plane.row_size
  prove every i in 0..min((y + 1) * plane.row_size, photo.count()) {
    0 <= plane.place(i) < light.size and identical(light[plane.place(i)], F32(photo.level(i)))
  } by {
    layout.place_in_rows(plane, i, y)
    if i >= y * plane.row_size {
      prove y < plane.height
      prove identical(
        light[plane.place(i)],
        F32(photo.level(y * plane.row_size + (i - y * plane.row_size))),
      )
    }
  }
}
