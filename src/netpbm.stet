// Reads and writes binary PGM (gray) and PPM (color) pictures, of 8 or 16 bits.
must not panic

pub type Side = Size where it >= 1
pub type Channels = Int where it == 1 or it == 3

// A picture stays as its file, which takes no more memory or copying than it has to. The bytes
// around the samples, comments included, are written back as they were read.
pub data Picture {
  width: Side,
  height: Side,
  channels: Channels,
  white: u16,  // the highest level, which the format calls maxval
  file: List<u8>,
  // Where the samples are. They go row by row, with each pixel's channels side by side.
  start: Size,
  end: Size,
}
  where start <= end <= file.size,
    end - start == width * height * channels * bytes_per_sample(white)

pub table Damage | message: LogLine {
  other_format   | "it isn't a binary PGM or PPM picture (P5 or P6)"
  bad_header     | "its header needs a width, a height and a white level from 1 to 65535"
  cr_lf          | "its header ends in CR LF, where the format allows only one of them"
  cut_short      | "it ends before its last pixel"
  extra_bytes    | "it goes on after its last pixel"
  above_white    | "it has a sample above its white level"
}

const blank = ascii_set(" \t\r\n")
const digits = ascii_set("0123456789")
const line_end = ascii_set("\r\n")

// Reads the header's next number, after the whitespace and comments that have to come before it.
fn read_number(bytes: [u8], edit at: Size) -> Int {
  require at <= bytes.size
  claim at <= bytes.size
  claim if succeeds { result >= 1 }

  var start = at, in_comment = false
  while bytes.get(start) is some(byte) and (in_comment or byte == '#' or blank.has(byte)) {
    in_comment = (in_comment or byte == '#') and not line_end.has(byte)
    start += 1
  }

  if start == at { fail Damage.bad_header }
  at = bytes.skip(start, digits)
  number = bytes[start..at].parse_digits(10) else fail Damage.bad_header
  if number < 1 { fail Damage.bad_header }
  number
}

pub fn bytes_per_sample(white: u16) -> Int {
  if white > 255 { 2 } else { 1 }
}

pub fn decode(take bytes: [u8]) -> Picture {
  // Nothing is lost in reading.
  claim if succeeds { result.file == bytes and result.is_within_white() }

  channels: Channels = match bytes {
    ['P', '5', ..] => 1
    ['P', '6', ..] => 3
    else => fail Damage.other_format
  }

  var at: Size = 2
  width = read_number(bytes, edit at)
  height = read_number(bytes, edit at)
  white = u16.of(read_number(bytes, edit at)) else fail Damage.bad_header
  separator = bytes.get(at) else fail Damage.cut_short
  if not blank.has(separator) { fail Damage.bad_header }

  start = at + 1
  pixels = width.checked_mul(height) else fail Damage.cut_short
  size = pixels.checked_mul(channels * bytes_per_sample(white)) else fail Damage.cut_short
  if size > bytes.size - start { fail Damage.cut_short }
  end = start + size

  // With a byte to spare, this LF is no sample, and to read it as one would shift all the others.
  if end < bytes.size and bytes[at..].starts_with("\r\n") { fail Damage.cr_lf }
  if not bytes[end..].all(byte => blank.has(byte)) { fail Damage.extra_bytes }
  if is_above_white(bytes[start..end], white) { fail Damage.above_white }
  Picture { width, height, channels, white, file: bytes, start, end }
}

simd fn is_above_white(raster: [u8], white: u16) -> Bool {
  spec depth = bytes_per_sample(white)
  claim result or every i in 0..raster.size / depth { level_in(raster, depth, i) <= white }

  if white == 255 or white == 65535 { return false }

  var brightest: u16 = 0
  if bytes_per_sample(white) == 1 {
    for byte in raster { brightest = max(brightest, byte) }
  } else {
    for i in 0..raster.size / 2 { brightest = max(brightest, raster.load_be16(2 * i)) }
  }

  brightest > white
}

// Sample i of some bytes. A sample of two bytes has its high one first.
pub spec fn level_in(bytes: [u8], depth: Int, i: Int) -> u16 {
  require 1 <= depth <= 2, 0 <= i, depth * (i + 1) <= bytes.size

  if depth == 1 { u16(bytes[i]) } else { u16(256 * Int(bytes[2 * i]) + Int(bytes[2 * i + 1])) }
}

pub spec fn Picture.count(self) -> Int { (@end - @start) / @depth() }

pub spec fn Picture.level(self, i: Int) -> u16 {
  require 0 <= i < @count()

  level_in(@file[@start..@end], @depth(), i)
}

pub spec fn Picture.is_within_white(self) -> Bool {
  every i in 0..@count() { @level(i) <= @white }
}

// The two differ in nothing but their samples.
pub spec fn Picture.is_framed_like(self, other: Picture) -> Bool {
  (@width, @height, @channels, @white) == (other.width, other.height, other.channels, other.white)
    and (@start, @end, @file.size) == (other.start, other.end, other.file.size)
    and every i in 0..@file.size { @start <= i < @end or @file[i] == other.file[i] }
}

// There's only one way to write a sample, so the same samples make the same file.
pub proof fn same_levels_same_file(a: Picture, b: Picture) {
  require a.is_framed_like(b), every i in 0..a.count() { a.level(i) == b.level(i) }
  claim a == b
}

// The samples' bytes.
pub fn Picture.raster(self) -> [u8] { @file[@start..@end] }

pub fn Picture.depth(self) -> Int { bytes_per_sample(@white) }

pub fn Picture.pixel_size(self) -> Int { @channels * @depth() }

// Where a pixel's bytes begin in the file.
pub fn Picture.offset(self, x: Int, y: Int) -> Int {
  require 0 <= x < @width, 0 <= y < @height

  @start + (y * @width + x) * @pixel_size()
}

pub fn Picture.row(self, y: Int) -> [u8] {
  require 0 <= y < @height
  spec row_size = @width * @channels
  claim result.size == row_size * @depth() and (y + 1) * row_size <= @count()
  claim every x in 0..row_size { level_in(result, @depth(), x) == @level(y * row_size + x) }

  @raster().chunk(y, @width * @channels * @depth())
}

pub fn Picture.samples(self) -> List<u16> {
  claim result.size == @count() and every i, sample in result { sample == @level(i) }

  raster = @raster()
  if @depth() == 1 { return raster.map(byte => u16(byte)) }
  List.filled_by(raster.size / 2, i => raster.load_be16(2 * i))
}

// The same picture, with every sample at 0.
pub fn Picture.blackened(self) -> Picture {
  claim result.is_framed_like(self)
  claim every i in 0..@file.size {
    result.file[i] == (if @start <= i < @end { 0 } else { @file[i] })
  }

  var file = List.filled(@file.size, u8(0))
  file[..@start].copy_from(@file[..@start])
  file[@end..].copy_from(@file[@end..])
  Picture { ..self, file }
}
