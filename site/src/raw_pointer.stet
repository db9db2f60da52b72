// What the browser's own pointer event says, beyond what's in Stet's.
import browser

// A bit for each button that's down.
pub fn buttons(event: PointerEvent) -> Int? { raw(event)?.buttons }

// A browser joins the moves that come between two frames into one event. An older one doesn't say
// what it has joined.
pub fn joined_moves(event: PointerEvent) -> List<PointerEvent> {
  whole = raw(event) else return []
  parts = whole.get_coalesced_events() catch _ { return [] }
  (left, top) = (event.client_x - event.x, event.client_y - event.y)
  parts.map(part => PointerEvent { ..event, x: part.client_x - left, y: part.client_y - top })
}

fn raw(event: PointerEvent) -> browser.PointerEvent? {
  browser.event_of(event.handle)?.as<browser.PointerEvent>()
}
