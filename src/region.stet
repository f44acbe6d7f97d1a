// Repairs one rectangle of a photo, and leaves the rest of it as it came.
import ./blur { Blur }
import ./netpbm { Picture }
import ./passes
import ./rectangle { Rectangle }
import ./rounds { Cores, Noise, Repair }

// What's in the region was smeared past its edge, so the rounds work on this much of the photo.
pub fn window_of(area: Rectangle, shape: Blur, photo: Picture) -> Rectangle {
  proved require area.is_inside(photo)
  claim result.is_inside(photo)

  // It has just those pixels of the photo that are within the blur's reach of the region.
  claim every x: Int, y: Int {
    result.has(x, y)
      == (0 <= x < photo.width
        and 0 <= y < photo.height
        and -shape.reach_x <= x - area.left < area.width + shape.reach_x
        and -shape.reach_y <= y - area.top < area.height + shape.reach_y)
  }

  (left, top) = (max(area.left - shape.reach_x, 0), max(area.top - shape.reach_y, 0))
  right = min(area.left + area.width + shape.reach_x, photo.width)
  bottom = min(area.top + area.height + shape.reach_y, photo.height)
  Rectangle { left, top, width: right - left, height: bottom - top }
}

// The region is inside the photo, and the blur fits in its window.
pub spec fn is_repairable(area: Rectangle, shape: Blur, photo: Picture) -> Bool {
  if not area.is_inside(photo) { return false }
  window = window_of(area, shape, photo)
  shape.fits(blur.Frame { width: window.width, height: window.height })
}

// The saved picture has, in the region, the pixels that the window's own picture has there.
spec fn is_pasted(saved: Picture, alone: Picture, area: Rectangle, window: Rectangle) -> Bool {
  if area.left < window.left or area.top < window.top { return false }
  inner = Rectangle { ..area, left: area.left - window.left, top: area.top - window.top }
  area.is_inside(saved)
    and inner.is_inside(alone)
    and every y in 0..area.height { area.row_in(saved, y) == inner.row_in(alone, y) }
}

// The table and the ending are the window's, and the picture is the whole photo. With no region,
// the rounds work on the photo itself.
pub fn repair(
  take photo: Picture,
  region: Rectangle?,
  shape: Blur,
  noise: Noise,
  max_rounds: Size,
  cores: Cores = 1,
) -> Repair {
  spec original = old photo
  proved require shape.fits(blur.Frame { width: photo.width, height: photo.height })
  proved require if region is some(area) { is_repairable(area, shape, photo) }

  // The rounds get just the window's pixels, and what they would if it were the whole photo.
  claim before rounds.repair(picture, used_shape, used_noise, limit, _) {
    identical((used_shape, used_noise, limit), (shape, noise, max_rounds)) and match region {
      some(area) => rectangle.is_cut(picture, original, window_of(area, shape, original))
      none => picture == original
    }
  }

  // Their table, their ending and their pixels in the region are the result.
  claim last rounds.repair returned alone
    and identical((result.mismatches, result.ending), (alone.mismatches, alone.ending))
    and match region {
      some(area) => is_pasted(result.picture, alone.picture, area, window_of(area, shape, original))
      none => result.picture == alone.picture
    }

  // The harm: no byte outside the region changes, and that includes the header.
  claim if region is some(area) {
    result.picture.is_framed_like(original) and every i, byte in original.file {
      area.has_byte(original, i) or result.picture.file[i] == byte
    }
  }

  // Round 0 changes no byte inside it either, and that's where a single point stops.
  claim if result.last_round() == 0 and original.is_within_white() { result.picture == original }
  claim if shape.is_point() and passes.zeros_add_up_to_zero() { result.last_round() == 0 }

  area = region else return rounds.repair(photo, shape, noise, max_rounds, cores)
  window = window_of(area, shape, photo)
  smeared = rectangle.cut(photo, window)
  prove if photo.is_within_white() { smeared.is_within_white() } by {
    rectangle.cut_is_within_white(smeared, photo, window)
  }

  alone = rounds.repair(smeared, shape, noise, max_rounds, cores)
  inner = Rectangle { ..area, left: area.left - window.left, top: area.top - window.top }
  sharp = rectangle.cut(alone.picture, inner)
  prove if alone.picture == smeared { rectangle.is_cut(sharp, photo, area) } by {
    rectangle.cut_of_cut(sharp, smeared, photo, window, inner, area)
  }

  rectangle.paste(edit photo, area, sharp)
  Repair { ..alone, picture: photo }
}
