// Pictures for the other tests, and a plain way to smear them.
import random
import ./blur { Blur }
import ./netpbm { Picture }
import ./rectangle { Rectangle }

pub const roomy = blur.Frame { width: 999, height: 999 }

// `level` takes x, y and a channel.
pub fn picture(
  width: Int,
  height: Int,
  level: fn(Int, Int, Int) -> Int,
  channels: Int = 1,
  white: Int = 255,
) -> Picture {
  var bytes =
    concat(["P{if channels == 1 { 5 } else { 6 }}\n# a test\n{width} {height}\n{white}\n"])
  for y in 0..height {
    for x in 0..width {
      for channel in 0..channels {
        sample = level(x, y, channel)
        if white > 255 { bytes.put_be16(u16(sample)) } else { bytes.push(u8(sample)) }
      }
    }
  }

  netpbm.decode(bytes)
}

// A bar code, which goes on past the frame on every side.
pub fn label(x: Int, y: Int) -> Int {
  if x.floor_mod(11) < 4 and y.floor_mod(13) < 8 { 30 } else { 220 }
}

// A photo of the label, of 32 by 20 pixels.
pub fn smeared_label(shape: Blur, noise: F64) -> Picture {
  var rng = random.new(1)
  picture(32, 20, (x, y, _) => {
    var light = noise * rng.normal()
    for dy in -shape.reach_y..=shape.reach_y {
      for dx in -shape.reach_x..=shape.reach_x {
        light += F64(shape.weight(dx, dy)) * F64(label(x - dx, y - dy))
      }
    }

    light.round().to_int_clamped(0, 255)
  })
}

// The root mean square of how far such a photo's samples are from the sharp label.
pub fn distance_from_label(samples: [u16]) -> F64 {
  var squares = 0
  for i, sample in samples { squares += (Int(sample) - label(i % 32, i / 32)).pow(2) }
  (F64(squares) / F64(samples.size)).sqrt()
}

// A small photo of any kind, whose sides are at least `least`.
pub fn draw_photo(edit rng: random.Rng, least: Int) -> Picture {
  (width, height, channels) = (least + rng.below(9), least + rng.below(9), 1 + 2 * rng.below(2))
  white = [126, 255, 256, 65535][rng.below(4)]
  picture(width, height, (_, _, _) => rng.below(white + 1), channels, white)
}

// A rectangle inside the photo, whose sides are at least `least`.
pub fn draw_rectangle(edit rng: random.Rng, photo: Picture, least: Int) -> Rectangle {
  (left, top) = (rng.below(photo.width - least + 1), rng.below(photo.height - least + 1))
  Rectangle {
    left,
    top,
    width: least + rng.below(photo.width - left - least + 1),
    height: least + rng.below(photo.height - top - least + 1),
  }
}

// What another program would cut out, a sample at a time.
pub fn plain_cut(photo: Picture, area: Rectangle) -> Picture {
  samples = photo.samples()
  picture(area.width, area.height, (x, y, channel) => {
    Int(samples[((area.top + y) * photo.width + area.left + x) * photo.channels + channel])
  }, photo.channels, photo.white)
}
