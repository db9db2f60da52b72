// One stroke of a tool, from when it's put down until it's lifted.
import shading { Vec2, vec2 }
import ./peacock
import ./touch { Tool, Touch }

// A tool as it's been set up. `size` multiplies its reach. If it `is_masked`, it only works on the
// first feather that it meets.
pub data Kit { tool: Tool = :comb, size: F32 = 1, is_masked: Bool = false }

pub fn Kit.radius(self) -> F32 { @tool.reach * @size }

// The tool trails a little behind `aim`, which smooths a shaky hand. `course` is the way that it
// has been going lately. That starts from nothing, and comes round just as a combed flake does.
pub type Stroke {
  pub readonly kit: Kit,
  pub readonly at: Vec2,
  pub readonly course: Vec2 = Vec2.zero(),
  aim: Vec2,
  piece: u32 = peacock.no_piece,
  pub readonly is_held: Bool = true,
}

pub fn Stroke.new(kit: Kit, at: Vec2) -> Stroke { Stroke { kit, at, aim: at } }

pub fn Stroke.heading(self) -> Vec2 { @course.normalize() else vec2(0, -1) }

pub fn Stroke.aim_at(edit self, point: Vec2) {
  if @is_held { @aim = point }
}

pub fn Stroke.lift(edit self) { @is_held = false }

// A quick flick goes on after it's been lifted, until the tool has caught up.
pub fn Stroke.is_over(self) -> Bool { not @is_held and (@aim - @at).length() < 0.002 }

pub fn Stroke.advance(edit self) -> Touch {
  from = @at
  @at = from.mix(@aim, 0.3)
  if @piece == peacock.no_piece { @piece = peacock.place_at(from).piece }
  only_piece = if @kit.is_masked { some(@piece) } else { none }
  touch = Touch { tool: @kit.tool, from, to: @at, radius: @kit.radius(), only_piece }
  @course = @course.mix((@at - from).normalize_or_zero(), touch.comb_share())
  touch
}

test "a flick reaches its end, and a masked one keeps to the first feather that it meets" {
  var stroke = Stroke(Kit { is_masked: true }, vec2(0, -1.1)), touches = List<Touch>()
  stroke.aim_at(vec2(0, -0.4))
  stroke.lift()
  while not stroke.is_over() { touches.push(stroke.advance()) }

  expect stroke.at.y.is_near(-0.4, 0.002) and stroke.heading().y > 0.9
  expect touches.last()?.only_piece == peacock.place_at(vec2(0, -0.86)).piece
}
