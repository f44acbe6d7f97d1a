import random

fn file(header: Str, raster: [u8]) -> List<u8> { concat([header, raster]) }

test "a gray picture of 8 bits" {
  picture = decode(file("P5\n3 2\n255\n", [0, 1, 2, 253, 254, 255]))
  expect (picture.width, picture.height, picture.channels, picture.white) == (3, 2, 1, 255)
  expect picture.samples() == [0, 1, 2, 253, 254, 255]
}

test "a color picture of 16 bits has its high bytes first" {
  picture = decode(file("P6 1 1 65535 ", [1, 2, 0, 3, 255, 255]))
  expect (picture.width, picture.height, picture.channels, picture.white) == (1, 1, 3, 65535)
  expect picture.samples() == [258, 3, 65535]
}

test "a first sample that looks like whitespace or a comment is still a sample" {
  expect decode(file("P5 2 1 255\n", ['\n', '#'])).samples() == [10, 35]
}

test "a picture is written back as it was read" (noise: List<u8>) {
  header = each("P5\n3 2\n", "P5#a 1\r 003\t# b\n\n2 ")
  (white, size) = each(("255\n", 6), ("65535 ", 12))
  raster = List.filled_by(size, i => noise.get(i) else 7)
  bytes = concat([header, white, raster, each("", "\r\n")])
  expect decode(bytes).file == bytes
}

test "blackening keeps all but the samples" {
  expect decode("P5 #a\n2 1 255 ab\r\n").blackened().file == "P5 #a\n2 1 255 \0\0\r\n".bytes
}

test "a header that ends in CR LF is refused, even if the last pixel looks like whitespace" {
  expect decode(file("P5\r\n2 1\r\n65535\r\n", [200, 1, 200, ' '])) fails :cr_lf
}

test "whatever ends its lines, a picture is read as it was written or is refused" (seed: u32) {
  var rng = random.new(seed)
  (line, after) = (each("\n", "\r", "\r\n"), each("", "\n", "\r\n"))
  (width, (white, depth)) = (1 + rng.below(4), each((255, 1), (65535, 2)))

  // Most of these bytes could be taken for part of the header, or for whitespace at the end.
  raster = List.filled_by(width * depth, _ => "\n\r\t #7x"[rng.below(7)])
  bytes = concat(["P5{line}{width} 1{line}{white}{line}", raster, after])
  picture = decode(bytes) catch _ {
    // A CR and a first sample of 10 look like a CR LF, unless the file's size tells them apart.
    expect line == "\r\n" or (line == "\r" and raster[0] == '\n' and not after.is_empty())
    return
  }

  expect picture.raster() == raster
}

test "damage is named" {
  expect decode(each("", "P", "P2 1 1 255 0", "GIF89a")) fails :other_format
  expect decode(each("P5", "P51 1 255 a", "P5 0 1 255 ", "P5 1 -1 255 a")) fails :bad_header
  expect decode(each("P5 1 1 0 a", "P5 1 1 65536 aa", "P5 1 1 255xa")) fails :bad_header
  expect decode("P5 99999999999999999999 1 255 a") fails :bad_header
  expect decode(each("P5\u{c}1 1 255 a", "P5 1 1 255\u{b}a", "P5 1 1 255#\na")) fails :bad_header
  expect decode(each("P5 1 1 255", "P6 1 1 255 ab", "P5 1 1 256 a")) fails :cut_short
  expect decode("P5 9999999999 9999999999 255 a") fails :cut_short
  expect decode("P5 1 1 255 ab") fails :extra_bytes
  expect decode(each("P5 1 1 96 a", "P5 2 1 24929 aaab")) fails :above_white
  expect decode(each("P5 1 1 97 a", "P5 2 1 24930 aaab")) succeeds
}
