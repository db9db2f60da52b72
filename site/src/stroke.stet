// One stroke of a tool, from when it's put down until it's lifted.
import shading { Vec2, vec2 }
import ./chart
import ./marks { Marks }
import ./peacock { Place }
import ./plane
import ./recipe { Fill, Recipe }
import ./touch { Tool, Touch }

// A tool as it's been set up. `size` multiplies its reach. If it `is_masked`, it only works on the
// first feather that it meets. `marks_alike` and `recipe` are for Fill.
pub data Kit {
  tool: Tool = :comb,
  size: F32 = 1,
  is_masked: Bool = false,
  marks_alike: Bool = false,
  recipe: Recipe = Recipe {},
}

pub fn Kit.radius(self) -> F32 { @tool.reach * @size }

// The tool trails a little behind the hand, which smooths a shaky one. `route` has the places that
// the hand has been to and the tool hasn't yet passed, and ends where the hand is. `course` is the
// way that the tool has been going lately. That starts from nothing, and comes round just as a
// combed flake does. Only a stroke of Fill has `marks`, if it began on a pane and hasn't been
// called off.
pub type Stroke {
  pub readonly kit: Kit,
  pub readonly at: Vec2,
  pub readonly course: Vec2 = Vec2.zero(),
  route: List<Vec2> where it.size > 0,
  piece: u32,
  pub readonly is_held: Bool = true,
  pub readonly marks: Marks? = none,
}
  claim @marks is none or @kit.tool == :fill

// In each step, the tool makes up this share of the way that it's behind.
const keenness: F32 = 0.3

// It may cut a corner by about this share of its radius.
const leeway: F32 = 0.2

pub fn Stroke.new(kit: Kit, at: Vec2) -> Stroke {
  place = peacock.place_at(at)
  var stroke = Stroke { kit, at, route: [at], piece: place.piece }
  if kit.tool == :fill and place.outline() != chart.no_pane {
    stroke.marks = Marks.of([])
    stroke.mark(place)
  }

  stroke
}

pub fn Stroke.heading(self) -> Vec2 { @course.normalize() else vec2(0, -1) }

pub fn Stroke.aim_at(edit self, point: Vec2) {
  if not @is_held { return }
  if @kit.tool == :fill { @mark_up_to(point) } else { @route.push(point) }
}

pub fn Stroke.lift(edit self) { @is_held = false }

// A quick flick goes on after it's been lifted, until the tool has caught up.
pub fn Stroke.is_over(self) -> Bool {
  not @is_held and @route.size == 1 and (@route[0] - @at).length() < 0.002
}

pub fn Stroke.advance(edit self) -> Touch {
  from = @at
  @follow_route()
  if @kit.is_masked and @piece == peacock.no_piece { @piece = first_glass(from, @at) }
  only_piece = if @kit.is_masked { some(@piece) } else { none }
  touch = Touch { tool: @kit.tool, from, to: @at, radius: @kit.radius(), only_piece }
  @course = @course.mix((@at - from).normalize_or_zero(), touch.comb_share())
  touch
}

// The tool goes straight for the farthest place that it can without missing an earlier one.
fn Stroke.follow_route(edit self) {
  (from, last, slack) = (@at, @route.size - 1, @kit.radius() * leeway)
  var aim = 0
  while aim < last and @route[..=aim].all(place => gap(place, from, @route[aim + 1]) <= slack) {
    aim += 1
  }

  var beyond: F32 = 0
  for k in aim..last { beyond += (@route[k + 1] - @route[k]).length() }
  haste = 1 + beyond / max((@route[aim] - from).length(), 1e-6)
  @at = from.mix(@route[aim], min(keenness * haste, 1))

  // The tool may never quite reach its aim, so passing a place is easier than skipping it.
  var passed = 0
  while passed < min(aim + 1, last) and gap(@route[passed], from, @at) <= slack * 1.1 {
    passed += 1
  }

  @route.remove_range(0, passed)
}

fn gap(place: Vec2, from: Vec2, to: Vec2) -> F32 {
  plane.offset_from_line(place, from, to).length()
}

// The first piece whose glass a line meets. A quick stroke may cross a whole feather in one step.
fn first_glass(from: Vec2, to: Vec2) -> u32 {
  looks = ((to - from).length() / 0.002).to_int_clamped(1, 10_000)
  for k in 0..=looks {
    place = peacock.place_at(from.mix(to, F32(k) / F32(looks)))
    if place.outline() != chart.no_pane { return place.piece }
  }

  peacock.no_piece
}

// ## Fill

// A pane reaches 0.0006 under the lead on every side, so a line that crosses any of its glass that
// shows is in it for longer than this.
const marking_step: F32 = 0.001

// Fill doesn't trail behind the hand, and marks at once, even while it waits for earlier strokes.
fn Stroke.mark_up_to(edit self, point: Vec2) {
  looks = ((point - @at).length() / marking_step).to_int_clamped() + 1
  for k in 1..=looks { @mark(peacock.place_at(@at.mix(point, F32(k) / F32(looks)))) }
  (@at, @route) = (point, [point])
}

fn Stroke.mark(edit self, place: Place) {
  outline = place.outline()
  if outline == chart.no_pane or (@kit.is_masked and place.piece != @piece) { return }
  if edit @marks is some(marks) and not marks.has(outline) {
    marks.add(outline)
    if @kit.marks_alike and not @kit.is_masked {
      for alike in place.outlines_alike() { marks.add(alike) }
    }
  }
}

// Once a stroke of Fill has been let go, it's too late for this. Other tools take no notice.
pub fn Stroke.call_off_fill(edit self) {
  claim if old @is_held { @marks is none } else { identical(self, old self) }
  claim if @kit.tool != :fill { identical(self, old self) }

  if @kit.tool == :fill and @is_held { (@marks, @is_held) = (none, false) }
}

pub spec fn Stroke.is_fill_due(self) -> Bool { @marks is not none and not @is_held }

// The fill that this stroke has asked for, by being let go.
pub fn Stroke.fill(self) -> Fill? {
  claim (result is not none) == @is_fill_due()

  if @is_held { none } else { Fill { marks: try @marks, recipe: @kit.recipe } }
}
