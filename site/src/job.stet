// The jobs that wait for the glaze, and what the first of them does to it in one step. Nothing here
// knows of the light.
import ./artist { Artist }
import ./combing { Combing }
import ./glaze { PastFill }
import ./marks { Marks }
import ./recipe { Fill }
import ./stroke { Stroke }
import ./touch { Touch }

pub type Job = stroke(Stroke) | take_back

pub fn Job.as_stroke(self) -> read Stroke? {
  if self is :stroke(stroke) { stroke } else { none }
}

// Whether there will be a fill to take back once this job is done, given whether it `finds_one`.
pub fn Job.leaves_a_fill(self, finds_one: Bool) -> Bool {
  match self {
    :stroke(stroke) => finds_one or stroke.fill() is not none
    :take_back => false
  }
}

// What's done to the glaze in one step. Taking back has the panes of the fill that it undoes.
pub type Act = nothing | touch(Touch) | fill(Fill) | take_back(Marks)

pub fn Act.is_recoloring(self) -> Bool { self is :fill(_) | :take_back(_) }

// One step's act, and the jobs and the artist after it. `combing` is set if it moves a comb.
pub data Move { act: Act = :nothing, combing: Combing? = none, jobs: List<Job>, artist: Artist? }

pub fn next_move(take jobs: List<Job>, take artist: Artist?, last_fill: PastFill?) -> Move {
  // While the artist works, the only job is her stroke.
  if edit artist is some(working) {
    var hers = if jobs.pop() is some(:stroke(stroke)) { some(stroke) } else { none }
    if not working.step(edit hers) { artist = none }
    if hers is some(stroke) { jobs.push(:stroke(stroke)) }
  }

  var move = Move { jobs, artist }
  if move.jobs.is_empty() { return move }
  is_over = match edit move.jobs[0] {
    :stroke(stroke) => {
      (move.act, move.combing) = advance(edit stroke)
      stroke.is_over()
    }
    :take_back => {
      if last_fill is some(past) { move.act = :take_back(past.marks) }
      true
    }
  }

  if is_over { _ = move.jobs.remove(0) }
  move
}

fn advance(edit stroke: Stroke) -> (Act, Combing?) {
  if stroke.fill() is some(fill) { return (:fill(fill), none) }
  if stroke.kit.tool == :fill { return (:nothing, none) }
  touch = stroke.advance()
  is_combing = touch.tool == :comb and touch.to != touch.from
  (:touch(touch), if is_combing { Combing { touch, course: stroke.course } } else { none })
}
