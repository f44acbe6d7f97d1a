// Reads and writes binary PGM (gray) and PPM (color) pictures, of 8 or 16 bits.
must not panic

pub type Side = Size where it >= 1
pub type Channels = Int where it == 1 or it == 3

pub data Picture {
  width: Side,
  height: Side,
  channels: Channels,
  white: u16,          // the highest level, which the format calls maxval
  samples: List<u16>,  // row by row, with each pixel's channels side by side
  // The bytes around the samples, comments included, are written back as they were read.
  header: List<u8>,
  trailer: List<u8>,
} where samples.size == width * height * channels

pub table Damage | message: LogLine {
  other_format   | "it isn't a binary PGM or PPM picture (P5 or P6)"
  bad_header     | "its header needs a width, a height and a white level from 1 to 65535"
  cut_short      | "it ends before its last pixel"
  extra_bytes    | "it goes on after its last pixel"
  above_white    | "it has a sample above its white level"
}

const blank = ascii_set(" \t\r\n")
const digits = ascii_set("0123456789")
const line_end = ascii_set("\r\n")

// Reads the header's next number, after the whitespace and comments that have to come before it.
fn read_number(bytes: [u8], edit at: Size) -> Int {
  require at <= bytes.size
  claim at <= bytes.size
  claim if succeeds { result >= 1 }

  var start = at, in_comment = false
  while bytes.get(start) is some(byte) and (in_comment or byte == '#' or blank.has(byte)) {
    in_comment = (in_comment or byte == '#') and not line_end.has(byte)
    start += 1
  }

  if start == at { fail Damage.bad_header }
  at = bytes.skip(start, digits)
  number = bytes[start..at].parse_digits(10) else fail Damage.bad_header
  if number < 1 { fail Damage.bad_header }
  number
}

fn bytes_per_sample(white: u16) -> Int {
  if white > 255 { 2 } else { 1 }
}

pub fn decode(bytes: [u8]) -> Picture {
  // Nothing is lost in reading, so a picture whose samples are left alone is saved byte for byte.
  claim if succeeds { result.encode() == bytes }

  channels: Channels = match bytes {
    ['P', '5', ..] => 1
    ['P', '6', ..] => 3
    else => fail Damage.other_format
  }

  var at: Size = 2
  width = read_number(bytes, edit at)
  height = read_number(bytes, edit at)
  white = u16.of(read_number(bytes, edit at)) else fail Damage.bad_header
  separator = bytes.get(at) else fail Damage.cut_short
  if not blank.has(separator) { fail Damage.bad_header }

  // Nothing is allocated until the file is known to hold all that its header promises.
  start = at + 1
  pixels = width.checked_mul(height) else fail Damage.cut_short
  size = pixels.checked_mul(channels * bytes_per_sample(white)) else fail Damage.cut_short
  if size > bytes.size - start { fail Damage.cut_short }
  trailer = bytes[start + size..]
  if not trailer.all(byte => blank.has(byte)) { fail Damage.extra_bytes }

  samples = unpack(bytes[start..start + size], white)
  if samples.any(sample => sample > white) { fail Damage.above_white }
  Picture { width, height, channels, white, samples, header: bytes[..start], trailer }
}

fn unpack(raster: [u8], white: u16) -> List<u16> {
  require raster.size % bytes_per_sample(white) == 0
  claim pack(result, white) == raster

  if bytes_per_sample(white) == 1 { return raster.map(byte => u16(byte)) }
  List.filled_by(raster.size / 2, i => u16(raster[2 * i]) * 256 + u16(raster[2 * i + 1]))
}

fn pack(samples: [u16], white: u16) -> List<u8> {
  if bytes_per_sample(white) == 1 { return samples.map(sample => sample.be_bytes()[1]) }
  List.filled_by(2 * samples.size, i => samples[i / 2].be_bytes()[i % 2])
}

pub fn Picture.encode(self) -> List<u8> { @header + pack(@samples, @white) + @trailer }
