// The artist, who shows how the tools are used. Her strokes are the same as anyone's.
import shading { Vec2, smoothstep, vec2 }
import ./cursor { Cursor }
import ./routine { Gesture, Stage }
import ./stroke { Stroke }

// She takes this long to carry a tool to where its stroke begins, and longer for the first.
const travel_steps = 30
const opening_steps = 150

// `steps` counts from the start of the gesture's stroke, so it's negative while she's on her way.
pub type Artist { gesture: Gesture, to_come: List<Gesture>, steps: Int, at: Vec2 }

pub fn Artist.new() -> Artist {
  gestures = routine.gestures()
  Artist {
    gesture: gestures[0],
    to_come: gestures[1..],
    steps: -opening_steps,
    at: vec2(-1.25, 0.3),
  }
}

pub fn Artist.stage(self) -> Stage { @gesture.stage }

// Her tool as it looks between strokes.
pub fn Artist.cursor(self) -> Cursor {
  heading = (@gesture.point_at(0.1) - @gesture.point_at(0)).normalize() else vec2(0, -1)
  Cursor { tool: @gesture.kit.tool, at: @at, radius: @gesture.kit.radius(), heading }
}

// Begins, guides or ends her stroke. It returns false once she has finished.
pub fn Artist.step(edit self, edit stroke: Stroke?) -> Bool {
  @steps += 1
  if @steps < 0 {
    @at = @at.mix(@gesture.point_at(0), min(3 / F32(-@steps), 1))
    return true
  }

  if @steps == 0 { stroke = Stroke(@gesture.kit, @at) }
  if edit stroke is some(hers) {
    @at = @gesture.point_at(smoothstep(0, F32(@gesture.steps), F32(@steps)))
    hers.aim_at(@at)
    if @steps >= @gesture.steps { hers.lift() }
    return true
  }

  if @to_come.is_empty() { return false }
  (@gesture, @steps) = (@to_come.remove(0), -travel_steps)
  true
}
