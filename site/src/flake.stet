// One tiny mirror, and the only ways in which it can move, turn or be replaced.
import ./chart { Pane, Spot, pane_at }

// A flake with this much slope is tipped up by 45 degrees, which is as far as one goes.
pub const full_slope = 4096
pub type Slope = i32 where -full_slope <= it <= full_slope

// A flake's angle. Its face looks along (x, y, full_slope), where x is to the right, y is down and
// z is toward the viewer. So one that lies flat has no lean.
pub data Lean { x: Slope, y: Slope }

// `color` is packed as by `Rgba.to_packed`, with a bit for backing.stet. `serial` tells a flake
// from the others, and is the seed for its size and shape.
pub data Flake { serial: u32, color: u32, spot: Spot, lean: Lean, is_cured: Bool = false }

pub spec fn count_in(flakes: [Flake], panes: [Pane], pane: Pane) -> Int {
  flakes.count(flake => panes.get(flake.spot.cell()) == pane)
}

// Where the tools and the flow would like a flake to be. They may ask for anything.
pub data Push { spot: Spot, lean: Lean }

// Gives way to a push as far as the rules allow. A flake that meets the lead slides along it.
pub fn Flake.pushed(self, push: Push, panes: [Pane]) -> Flake {
  require panes.size == chart.cell_count
  claim pane_at(panes, result.spot) == pane_at(panes, @spot)
  claim if @is_cured { result == self }
  claim result.serial == @serial and result.color == @color and result.is_cured == @is_cured

  // Nothing else holds a flake back.
  claim if not @is_cured { result.lean == push.lean }
  claim if not @is_cured and pane_at(panes, push.spot) == pane_at(panes, @spot) {
    result.spot == push.spot
  }

  if @is_cured { return self }
  Flake { ..self, spot: slide(@spot, push.spot, panes), lean: push.lean }
}

fn slide(from: Spot, to: Spot, panes: [Pane]) -> Spot {
  require panes.size == chart.cell_count

  home = pane_at(panes, from)
  (sideways, upright) = (Spot { x: to.x, y: from.y }, Spot { x: from.x, y: to.y })
  if pane_at(panes, to) == home { return to }
  if pane_at(panes, sideways) == home { return sideways }
  if pane_at(panes, upright) == home { return upright }
  from
}

// What a fill would put in a flake's place.
pub data Fresh { color: u32, lean: Lean }

// A fresh flake is wet, and lies just where the wet one did. A cured one stays.
pub fn Flake.replaced(self, fresh: Fresh, keeps_combing: Bool) -> Flake {
  claim if @is_cured { result == self }
  claim result.spot == @spot and result.is_cured == @is_cured
  claim if not @is_cured {
    result.color == fresh.color and result.lean == if keeps_combing { @lean } else { fresh.lean }
  }

  if @is_cured { return self }
  Flake { ..self, color: fresh.color, lean: if keeps_combing { @lean } else { fresh.lean } }
}
