// Lemmas on the pixels that are cut out of a photo.
part of rectangle

pub proof fn cut_is_within_white(piece: Picture, photo: Picture, area: Rectangle) {
  require is_cut(piece, photo, area), photo.is_within_white()
  claim piece.is_within_white()

  row_size = piece.width * piece.channels
  prove every i in 0..piece.count() { piece.level(i) <= piece.white } by {
    sample_is_within_white(piece, photo, area, i % row_size, i / row_size)
  }
}

proof fn sample_is_within_white(piece: Picture, photo: Picture, area: Rectangle, x: Int, y: Int) {
  row_size = piece.width * piece.channels

  require is_cut(piece, photo, area), photo.is_within_white()
  require 0 <= x < row_size, 0 <= y < piece.height

  claim y * row_size + x < piece.count() and piece.level(y * row_size + x) <= piece.white

  (depth, skipped) = (photo.depth(), area.left * photo.channels)
  prove netpbm.level_in(piece.row(y), depth, x)
    == netpbm.level_in(photo.row(area.top + y), depth, skipped + x)
}

// A rectangle's row is a stretch of the photo's.
proof fn cut_row(photo: Picture, area: Rectangle, y: Int) {
  size = photo.pixel_size()

  require area.is_inside(photo), 0 <= y < area.height

  claim area.row_in(photo, y)
    == photo.row(area.top + y)[area.left * size..(area.left + area.width) * size]
}

// To cut a piece out of a cut is the same as to cut it straight from the photo.
pub proof fn cut_of_cut(
  piece: Picture,
  between: Picture,
  photo: Picture,
  outer: Rectangle,
  inner: Rectangle,
  area: Rectangle,
) {
  require is_cut(between, photo, outer), is_cut(piece, between, inner)
  require area.left == outer.left + inner.left, area.top == outer.top + inner.top
  require area.width == inner.width, area.height == inner.height
  claim is_cut(piece, photo, area)

  prove every y in 0..area.height { piece.row(y) == area.row_in(photo, y) } by {
    cut_row(between, inner, y)
    cut_row(photo, area, y)
    prove between.row(inner.top + y) == outer.row_in(photo, inner.top + y)
  }
}

// Every byte in one of a rectangle's rows belongs to a pixel of the rectangle.
proof fn byte_of_row(photo: Picture, area: Rectangle, y: Int, i: Int) {
  require area.is_inside(photo), 0 <= y < area.height
  require 0 <= i - photo.offset(area.left, area.top + y) < area.width * photo.pixel_size()
  claim area.has_byte(photo, i)
}
