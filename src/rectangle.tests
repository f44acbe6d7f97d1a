import random
import ./scenes

test "a rectangle is four numbers in plain digits" {
  expect Rectangle.read(each("0,20,3,4", "00,020,03,04"))
    == Rectangle { left: 0, top: 20, width: 3, height: 4 }
}

test "a malformed or empty one isn't read" {
  text = each(
    "",
    "1,2,3",
    "1,2,3,4,",
    "1,2,3,4,5",
    "1,,3,4",
    "1, 2,3,4",
    "1,2,3,4\n",
    "+1,2,3,4",
    "-0,2,3,4",
    "1,2,3.0,4",
    "1,2,1e1,4",
    "1,2,1_0,4",
    "0x1,2,3,4",
    "１,2,3,4",
    "1,2,0,4",
    "1,2,3,0",
    "9223372036854775807,2,3,4",
    "1,2,3,18446744073709551617",
  )

  expect Rectangle.read(text) is none
}

test "a rectangle may touch the picture's edges, but not cross them" {
  photo = scenes.picture(5, 3, (_, _, _) => 0)
  expect Rectangle.read(each("0,0,5,3", "4,2,1,1"))?.is_inside(photo) == true
  expect Rectangle.read(each("1,0,5,3", "0,1,5,3", "5,0,1,1", "0,3,1,1"))?.is_inside(photo) == false
}

test "a cut is a picture of just the rectangle's samples" (seed: u32) {
  var rng = random.new(seed)
  photo = scenes.draw_photo(edit rng, 1)
  area = scenes.draw_rectangle(edit rng, photo, 1)
  piece = cut(photo, area)
  expect netpbm.decode(piece.file) == piece
  expect (piece.width, piece.height, piece.channels, piece.white)
    == (area.width, area.height, photo.channels, photo.white)
  expect piece.samples() == scenes.plain_cut(photo, area).samples()
}
