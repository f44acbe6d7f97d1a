// Repairs one rectangle of a photo, and leaves the rest of it as it came.
import ./blur { Blur }
import ./netpbm { Picture }
import ./rectangle { Rectangle }
import ./rounds { Cores, Noise, Repair }

// What's in the region was smeared past its edge, so the rounds work on this much of the photo.
pub fn window_of(area: Rectangle, shape: Blur, photo: Picture) -> Rectangle {
  proved require area.is_inside(photo)

  (left, top) = (max(area.left - shape.reach_x, 0), max(area.top - shape.reach_y, 0))
  right = min(area.left + area.width + shape.reach_x, photo.width)
  bottom = min(area.top + area.height + shape.reach_y, photo.height)
  Rectangle { left, top, width: right - left, height: bottom - top }
}

// The table and the ending are the window's, and the picture is the whole photo. With no region,
// the rounds work on the photo itself.
pub fn repair(
  take photo: Picture,
  region: Rectangle?,
  shape: Blur,
  noise: Noise,
  max_rounds: Size,
  cores: Cores = 1,
) -> Repair {
  area = region else return rounds.repair(photo, shape, noise, max_rounds, cores)
  window = window_of(area, shape, photo)
  alone = rounds.repair(rectangle.cut(photo, window), shape, noise, max_rounds, cores)
  inner = Rectangle { ..area, left: area.left - window.left, top: area.top - window.top }
  rectangle.paste(edit photo, area, rectangle.cut(alone.picture, inner))
  Repair { ..alone, picture: photo }
}
