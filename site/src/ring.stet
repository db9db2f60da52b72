// Where the tool's ring stands. There's one, for whichever of the pointers and the keys was used
// last.
import shading { Vec2 }
import ./keys
import ./viewport

// `event` is the one that last put it there.
data Ring { at: Vec2, event: PointerEvent }

var shown: Ring? = none
pub live at = @shown?.at
pub live is_aimed_by_keys = @shown?.event.id == keys.id

pub fn go_to(event: PointerEvent) { @shown = Ring { at: viewport.point_of(event), event } }

pub fn hide() { @shown = none }

// A zoom or a resize moves the glass under a mouse that sends no event, and the ring has to show
// where its press would work. The keys keep their place on the glass instead, for as long as that's
// on the canvas.
pub fn follow_glass(width: F64, height: F64) {
  ring = @shown else return
  event = PointerEvent { ..ring.event, width, height }
  wanted = if @is_aimed_by_keys { ring.at } else { viewport.point_of(event) }
  @shown = Ring { ..ring, at: viewport.view_of(event).nearest_to(wanted) }
}
