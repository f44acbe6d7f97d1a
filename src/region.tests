import random
import ./scenes { roomy }

test "the window grows by the blur's reach on each axis, up to the photo's edges" {
  photo = scenes.picture(20, 10, (_, _, _) => 0)
  lopsided = blur.of_light(3, 1, roomy, (dx, dy) => F64(Int((dx, dy) is (0, 0) | (3, -1))))
  (area, window) = each(
    ("8,4,2,1", "5,3,8,3"),
    ("3,1,14,8", "0,0,20,10"),
    ("1,0,2,2", "0,0,6,3"),
    ("19,9,1,1", "16,8,4,2"),
  )

  expect Rectangle.read(area).map(it => "{window_of(it, lopsided, photo)}") == window
}

// The window as README.md defines it, with the reach read back from the blur's light.
fn plain_window(area: Rectangle, shape: Blur, photo: Picture) -> Rectangle {
  var reach_x = 0, reach_y = 0
  for dy in -9..=9 {
    for dx in -9..=9 {
      if shape.weight(dx, dy) > 0.0 {
        reach_x = max(reach_x, dx.abs())
        reach_y = max(reach_y, dy.abs())
      }
    }
  }

  columns = List
    .filled_by(photo.width, x => x)
    .filter(x => area.left - reach_x <= x < area.left + area.width + reach_x)
  rows = List
    .filled_by(photo.height, y => y)
    .filter(y => area.top - reach_y <= y < area.top + area.height + reach_y)
  Rectangle { left: columns[0], top: rows[0], width: columns.size, height: rows.size }
}

test "a region gets what its window would alone, and every other byte is the photo's" (seed: u32) {
  set_time_limit(120s)
  var rng = random.new(seed)
  photo = netpbm.decode(scenes.draw_photo(edit rng, 5).file + "\r\n".bytes)
  area = scenes.draw_rectangle(edit rng, photo, 3)
  (size, degrees) = (0.5 + 4.0 * rng.float(), 15.0 * F64(rng.below(12)))
  shape = if rng.chance(0.3) { blur.disk(size, roomy) } else { blur.streak(size, degrees, roomy) }
  (noise, max_rounds) = (0.3 * rng.float() * F64(photo.white), rng.below(4))

  window = plain_window(area, shape, photo)
  alone = rounds.repair(scenes.plain_cut(photo, window), shape, noise, max_rounds)
  (before, after) = (photo.samples(), alone.picture.samples())
  pasted = scenes.picture(photo.width, photo.height, (x, y, channel) => {
    if 0 <= x - area.left < area.width and 0 <= y - area.top < area.height {
      Int(after[((y - window.top) * window.width + x - window.left) * photo.channels + channel])
    } else {
      Int(before[(y * photo.width + x) * photo.channels + channel])
    }
  }, photo.channels, photo.white)

  repaired = repair(photo, area, shape, noise, max_rounds, 1 + rng.below(4))
  expect repaired.picture.file == pasted.file + "\r\n".bytes
  expect (repaired.mismatches, repaired.ending) == (alone.mismatches, alone.ending)
}
