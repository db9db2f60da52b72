// Which part of the window the canvas shows now, and so which place a pointer is over.
import shading { Vec2, vec2 }
import extra/gestures { Motion }
import extra/zoomable/zoom { Extent }
import ./view { Framing, View }

pub const most_zoom = 12.0

var framing = Framing {}
pub live zoom = @framing.zoom

// The size of a CSS pixel, in the plane's units.
pub live pixel = @framing.view().pixel

// An event may come between a change in the canvas's size and the next frame.
pub fn view_of(event: PointerEvent) -> View { framing_for(event.width, event.height).view() }

pub fn point_of(event: PointerEvent) -> Vec2 {
  uv = vec2(F32(event.x / max(event.width, 1.0)), F32(event.y / max(event.height, 1.0)))
  view_of(event).point_at(uv)
}

pub fn resize(width: F64, height: F64) { @framing = framing_for(width, height) }

fn framing_for(width: F64, height: F64) -> Framing {
  @framing.resized(width.to_int_clamped(), height.to_int_clamped())
}

// Returns false if the view is already as far as it goes.
pub fn move(motion: Motion, width: F64, height: F64) -> Bool {
  before = @zoom
  @framing.zoom.follow(motion, Extent(width, width), Extent(height, height), most_zoom)
  @zoom != before
}
