// The work in hand: the glaze, its flow, and the step that moves them. The light isn't known here.
import gpu
import shading { Vec2 }
import ./chart { Pane }
import ./flake { Flake, Fresh, Lean, Push }
import ./flow { Flow }
import ./glaze {
  Glaze, PastFill, takes_back, cures_nothing, keeps_every_color, keeps_every_count,
  keeps_what_is_cured, moves_nothing, only_fills,
}
import ./leaning
import ./plane
import ./pour
import ./recipe { Fill }
import ./touch { Touch }

// The glaze is quite still this many steps after the last touch.
pub const settling_steps = 90

// `last_fill` is the one that can be taken back. `pushes`, and the flags that say which flakes
// `are_lit` by the lamp, are only kept so that each step needn't make new ones.
pub type Studio {
  pub readonly glaze: Glaze,
  pub readonly last_fill: PastFill? = none,
  flow: Flow,
  pushes: gpu.Buffer<Push>,
  are_lit: gpu.Buffer<Bool>,
  steps_to_settle: Int where 0 <= it <= settling_steps = 0,
} where pushes.size == glaze.flakes.size and are_lit.size == glaze.flakes.size
  claim if @last_fill is some(past) { past.found.size == @glaze.flakes.size }

pub fn Studio.new(panes: [Pane], flakes: [Flake]) -> Studio {
  require panes.size == chart.cell_count
  claim result.glaze.panes.items() == panes and result.glaze.flakes.items() == flakes
  claim result.last_fill is none

  pushes = flakes.map(flake => Push { spot: flake.spot, lean: flake.lean })
  Studio {
    glaze: Glaze(panes, flakes),
    flow: Flow(panes, flakes),
    pushes: gpu.Buffer.of(pushes),
    are_lit: gpu.Buffer.filled(flakes.size, false),
  }
}

pub fn Studio.is_still(self) -> Bool { @steps_to_settle == 0 }

// Stops the flow, and leaves each flake where it is.
pub fn Studio.make_still(edit self) {
  claim identical(@glaze, old @glaze) and @is_still()
  claim identical(@last_fill, old @last_fill)

  @steps_to_settle = 0
  @flow.step(none, 0)
}

// A fill stills the glaze, or what was left of the flow would smear the fresh colors.
pub fn Studio.fill(edit self, fill: Fill) {
  claim keeps_every_count(old @glaze, @glaze)
  claim keeps_what_is_cured(old @glaze, @glaze)
  claim only_fills(old @glaze, @glaze, fill.marks, fill.recipe.keeps_combing)
  claim cures_nothing(old @glaze, @glaze) and @is_still()
  claim Glaze.fill.calls.size == 1
  claim before Glaze.fill(_, marks, _, _) { identical(marks, fill.marks) }
  claim notes_fill(old self, self, fill)

  @make_still()
  recipe = fill.recipe
  var fresh = gpu.Buffer.filled(@glaze.flakes.size, Fresh { color: 0, lean: Lean { x: 0, y: 0 } })
  fresh.each((k, edit offered) => { offered = recipe.fresh_for(@glaze.flakes.items()[k]) })
  past = PastFill { found: @glaze.flakes, marks: fill.marks, keeps_combing: recipe.keeps_combing }
  @glaze.fill(fill.marks, fresh, recipe.keeps_combing)
  if await @glaze.differs_from(past.found) { @last_fill = past }
}

// A fill becomes the last one, unless it has left every flake exactly as it was.
pub spec fn notes_fill(before: Studio, after: Studio, fill: Fill) -> Bool {
  if after.glaze.flakes.items() != before.glaze.flakes.items() {
    after.last_fill is some(past)
      and past.is_of(before.glaze, fill.marks, fill.recipe.keeps_combing)
  } else {
    identical(after.last_fill, before.last_fill)
  }
}

// This stills the glaze as a fill does, if there's one to take back.
pub fn Studio.take_back(edit self) {
  claim keeps_every_count(old @glaze, @glaze)
  claim keeps_what_is_cured(old @glaze, @glaze)
  claim if old @last_fill is some(past) {
    takes_back(old @glaze, @glaze, past) and @is_still() and @last_fill is none
  } else {
    identical(self, old self)
  }

  past = @last_fill.take() else return
  @make_still()
  @glaze.take_back(past)
}

// Taking back a fill that changed anything, straight away, leaves the peacock exactly as it was.
pub proof fn comes_back(before: Studio, fill: Fill, filled: Studio, after: Studio) {
  require filled.glaze.flakes.items() != before.glaze.flakes.items()
  require keeps_every_count(before.glaze, filled.glaze) and notes_fill(before, filled, fill)
  require only_fills(before.glaze, filled.glaze, fill.marks, fill.recipe.keeps_combing)
  require keeps_every_count(filled.glaze, after.glaze)
  require if filled.last_fill is some(past) { takes_back(filled.glaze, after.glaze, past) }
  claim after.glaze.flakes.items() == before.glaze.flakes.items()
}

// Once all of a fill's flakes are cured, there's nothing to take back.
pub fn Studio.forget_cured_fill(edit self) {
  claim identical(self, Studio { ..old self, last_fill: @last_fill })
  claim if (old self).has_wet_fill() { identical(self, old self) } else { @last_fill is none }

  if @last_fill is some(past) and not await @glaze.has_wet_flakes(past.marks) { @last_fill = none }
}

pub spec fn Studio.has_wet_fill(self) -> Bool {
  @last_fill is some(past) and @glaze.would_fill_any(past.marks)
}

// Moves the work on by a sixtieth of a second.
pub fn Studio.step(edit self, touch: Touch?) {
  claim keeps_every_count(old @glaze, @glaze)
  claim keeps_what_is_cured(old @glaze, @glaze)
  claim keeps_every_color(old @glaze, @glaze)
  claim identical(@last_fill, old @last_fill)
  claim if touch is none and old @is_still() { identical(self, old self) }

  // Only the lamp cures, and nothing moves while it shines.
  claim if touch?.tool == :lamp {
    moves_nothing(old @glaze, @glaze) and @is_still()
  } else {
    cures_nothing(old @glaze, @glaze)
  }

  if touch is some(lamp) and lamp.tool == :lamp {
    @shine(lamp)
  } else if touch is not none or not @is_still() {
    @stir(touch)
  }
}

// The lamp stills the glaze, so that its touches cure the same flakes if they're made again.
fn Studio.shine(edit self, lamp: Touch) {
  @steps_to_settle = 0
  @flow.step(lamp, 0)
  @are_lit.each((k, edit is_lit) => {
    spot = @glaze.flakes.items()[k].spot
    is_lit = lamp.cures(plane.point_of(spot), chart.pane_at(@glaze.panes.items(), spot))
  })

  @glaze.cure(@are_lit)
}

fn Studio.stir(edit self, touch: Touch?) {
  @steps_to_settle = if touch is none { @steps_to_settle - 1 } else { settling_steps }

  // The flow dies away smoothly, and is gone altogether at the last step.
  @flow.step(touch, min(0.95, F32(@steps_to_settle) / F32(@steps_to_settle + 1)))
  @pushes.each((k, edit push) => {
    flake = @glaze.flakes.items()[k]
    push = propose(flake, chart.pane_at(@glaze.panes.items(), flake.spot), @flow, touch)
  })

  @glaze.push(@pushes)
}

fn propose(flake: Flake, pane: Pane, flow: Flow, touch: Touch?) -> Push {
  (point, slope) = (plane.point_of(flake.spot), leaning.slope_of(flake.lean))
  drift = flow.drift(flake.spot)
  var turn = turn_with_flow(slope, drift)
  if touch is some(seen) {
    (goal, share) = seen.pull(point)
    turn += (goal + pour.waywardness(flake.serial) - slope) * (share * seen.grip(point, pane))
  }

  Push { spot: plane.moved(flake.spot, drift), lean: leaning.turned(flake.lean, turn) }
}

// A long flake swings into line with the flow, by whichever end is nearer, as a log does in a
// river.
fn turn_with_flow(slope: Vec2, drift: Vec2) -> Vec2 {
  (facing, heading) = (slope.normalize_or_zero(), drift.normalize_or_zero())
  slope.perpendicular() * (facing.cross(heading) * facing.dot(heading) * drift.length() * 30)
}
