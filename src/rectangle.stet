// A part of a picture, as the command line names it, and the copying of its pixels.
must only panic explicitly

part proofs/rectangle

import ./netpbm { Picture, Side }

// In pixels, where a picture's top left one is 0,0. It's never empty.
pub data Rectangle { left: Size, top: Size, width: Side, height: Side }

pub Rectangle is Shown {
  fn text(self) -> Text { "{@left},{@top},{@width},{@height}" }
}

pub Rectangle is FromText {
  misfit = "must be X,Y,W,H in plain digits, with a width and a height of at least 1"

  fn read(text: Str) -> Rectangle? {
    [left, top, width, height] = text.split(',').list() else return none
    Rectangle {
      left: try Size.of(try left.parse_digits(10)),
      top: try Size.of(try top.parse_digits(10)),
      width: try Side.of(try width.parse_digits(10)),
      height: try Side.of(try height.parse_digits(10)),
    }
  }
}

pub fn Rectangle.is_inside(self, picture: Picture) -> Bool {
  @left + @width <= picture.width and @top + @height <= picture.height
}

pub spec fn Rectangle.has(self, x: Int, y: Int) -> Bool {
  @left <= x < @left + @width and @top <= y < @top + @height
}

// Whether byte i of the photo's file belongs to a pixel in the rectangle.
pub spec fn Rectangle.has_byte(self, photo: Picture, i: Int) -> Bool {
  pixel = (i - photo.start) / photo.pixel_size()
  photo.start <= i < photo.end and @has(pixel % photo.width, pixel / photo.width)
}

// The bytes of the rectangle's row y in the photo.
pub spec fn Rectangle.row_in(self, photo: Picture, y: Int) -> [u8] {
  require @is_inside(photo), 0 <= y < @height

  at = photo.offset(@left, @top + y)
  photo.file[at..at + @width * photo.pixel_size()]
}

// The piece has just the pixels that the photo has in the rectangle.
pub spec fn is_cut(piece: Picture, photo: Picture, area: Rectangle) -> Bool {
  area.is_inside(photo)
    and (piece.width, piece.height) == (area.width, area.height)
    and (piece.channels, piece.white) == (photo.channels, photo.white)
    and every y in 0..area.height { piece.row(y) == area.row_in(photo, y) }
}

// That part of the photo, as a picture of its own.
pub fn cut(photo: Picture, area: Rectangle) -> Picture {
  proved require area.is_inside(photo)
  claim is_cut(result, photo, area)

  magic = if photo.channels == 1 { "P5" } else { "P6" }
  var file = concat(["{magic}\n{area.width} {area.height}\n{photo.white}\n"])
  start = file.size
  row_size = area.width * photo.pixel_size()
  file.reserve(area.height * row_size)
  for y in 0..area.height {
    invariant file.size == start + y * row_size
    invariant every done in 0..y {
      file[start..].chunk(done, row_size) == area.row_in(photo, done)
    }

    file.extend(photo.file[photo.offset(area.left, area.top + y)..][..row_size])
  }

  Picture {
    width: area.width,
    height: area.height,
    channels: photo.channels,
    white: photo.white,
    start,
    end: file.size,
    file,
  }
}

// Writes a picture over that part of the photo.
pub fn paste(edit photo: Picture, area: Rectangle, piece: Picture) {
  proved require area.is_inside(photo)
  proved require (piece.width, piece.height) == (area.width, area.height)
  proved require (piece.channels, piece.white) == (photo.channels, photo.white)
  claim photo.is_framed_like(old photo) and is_cut(piece, photo, area)
  claim every i, byte in (old photo).file { area.has_byte(photo, i) or photo.file[i] == byte }
  claim if is_cut(piece, old photo, area) { photo == old photo }

  row_size = area.width * photo.pixel_size()
  for y in 0..area.height {
    at = photo.offset(area.left, area.top + y)
    prove every i in at..at + row_size { area.has_byte(photo, i) } by {
      byte_of_row(photo, area, y, i)
    }

    photo.file[at..at + row_size].copy_from(piece.row(y))
  }
}
