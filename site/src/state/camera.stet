// Which part of the site the map shows.
import extra/gestures { Motion, Placement }
import ../rules/geometry { Bounds, Point, point }
import ./work

// Scales are in pixels to the meter.
const least_scale = 0.2
const most_scale = 300.0
const padding = point(48.0, 110.0)

// The ground that a map shows, and how many meters one of its pixels covers.
pub data Frame { visible: Bounds, pixel: F64 }

pub fn Frame.shows(self, box: Bounds) -> Bool { @visible.has(box.low) and @visible.has(box.high) }

var size = point(900.0, 560.0)

// The map fits this until it's moved. It doesn't follow the plan, or it would shift under a drag.
var subject = work.plan.bounds()
var moved: Placement? = none

live placement = @moved else fitted(@subject, @size)

pub live frame = frame_of(@placement, @size)
pub live pixel = @frame.pixel
pub live middle = ground_at(@size.x / 2.0, @size.y / 2.0)
pub live can_zoom_in = @placement.scale < most_scale

// For a map of this many pixels that isn't the one on the screen.
pub fn frame_around(bounds: Bounds, pixels: Point) -> Frame {
  frame_of(fitted(bounds, pixels), pixels)
}

fn frame_of(placed: Placement, pixels: Point) -> Frame {
  (left, top) = placed.point_under(0.0, 0.0)
  (right, bottom) = placed.point_under(pixels.x, pixels.y)
  visible = Bounds { low: point(left, top), high: point(right, bottom) }
  Frame { visible, pixel: 1.0 / placed.scale }
}

fn fitted(bounds: Bounds, frame: Point) -> Placement {
  room = frame - padding.min(frame * 0.2)
  extent = (bounds.high - bounds.low).max(point(20.0, 20.0))
  scale = max(min(room.x / extent.x, room.y / extent.y), least_scale)
  origin = (frame - (bounds.low + bounds.high) * scale) / 2.0
  Placement { x: origin.x, y: origin.y, scale }
}

pub fn ground_at(x: F64, y: F64) -> Point {
  (east, south) = @placement.point_under(x, y)
  point(east, south)
}

pub fn resize(width: F64, height: F64) {
  if width > 0.0 and height > 0.0 { @size = point(width, height) }
}

pub fn follow(motion: Motion) {
  var next = copy @placement
  next.follow(motion, min_scale: least_scale, max_scale: most_scale)
  @moved = next
}

pub fn motion_for(event: KeyEvent) -> Motion? { gestures.key(event, @size.x, @size.y) }

pub fn zoom(factor: F64) {
  follow(Motion { x: @size.x / 2.0, y: @size.y / 2.0, scale: factor })
}

pub fn show_all() { (@subject, @moved) = (work.plan.bounds(), none) }

// Centers the map on a place, unless that's already in sight.
pub fn bring_into_view(place: Point) {
  if @frame.visible.has(place) { return }
  origin = @size / 2.0 - place * @placement.scale
  @moved = Placement { x: origin.x, y: origin.y, scale: @placement.scale }
}
