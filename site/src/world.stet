// The work and the light together, and what a person can do to each.
import shading { Vec2 }
import ./artist { Artist }
import ./chart
import ./combing { Combing }
import ./cursor { Cursor }
import ./glaze { keeps_every_color, keeps_every_count, keeps_what_is_cured, only_fills, takes_back }
import ./job { Act, Job, Move, next_move }
import ./marks { Marks }
import ./patterns { Pattern }
import ./peacock
import ./plane
import ./sky { Sky }
import ./stroke { Kit, Stroke }
import ./studio { Studio, notes_fill }

pub const step_seconds = 1.0 / 60.0

// A press this near to the middle of the sun or the lantern takes hold of it. So does one within
// this many CSS pixels, unless it's on a pane.
const light_reach: F32 = 0.1
const finger_reach: F32 = 30

// A pointer `land`s first, which settles whether it has the light. Its `press` may come a moment
// later, when the light has moved on. `pixel` is a CSS pixel's size, in the plane's units.
pub type Order =
  | land(Vec2, pixel: F32)
  | press(Vec2, Kit)
  | drag(Vec2)
  | lift
  | call_off_fill
  | take_back
  | move_light(bearing: F32)
  | call_artist
  | dismiss_artist
  | pour(Pattern)

// `jobs` are done in order, and the first is under way. `combing` is the move that a comb made in
// the last step, if one did. `fresh_pattern` is that of a new peacock that's been asked for, and is
// yet to be poured. `edition` goes up whenever the flakes' colors may have changed.
pub type World {
  pub readonly studio: Studio,
  pub readonly jobs: List<Job> = [],
  pub readonly artist: Artist? = none,
  pub readonly combing: Combing? = none,
  pub readonly fresh_pattern: Pattern? = none,
  pub readonly edition: Int = 0,
  pub readonly bearing: F32,
  is_light_held: Bool = false,
  time: F64 = 0.0,
}
  claim if @artist is not none { @jobs is [] | [:stroke(_)] }

pub fn World.new(take studio: Studio, bearing: F32) -> World {
  claim identical(result.studio, studio) and result.has_no_plans()

  World { studio, bearing }
}

// Nothing more will be done to the glaze until the next order.
spec fn World.has_no_plans(self) -> Bool {
  @jobs.is_empty() and @artist is none and @fresh_pattern is none
}

// Sets this peacock aside for another, under the same sky.
pub fn World.start_over(edit self, take studio: Studio) {
  claim identical(@studio, studio) and @has_no_plans()

  (@studio, @jobs, @artist, @fresh_pattern) = (studio, [], none, none)
  @edition += 1
}

// Goes on with the same jobs on the glaze as another tab has left it.
pub fn World.take_up(edit self, take studio: Studio) {
  (@studio, @edition) = (studio, @edition + 1)
}

// Drops all that was under way, since the work has moved to another tab.
pub fn World.stop_work(edit self) {
  claim identical(@studio.glaze, old @studio.glaze) and @is_at_rest() and @has_no_plans()

  (@jobs, @artist, @fresh_pattern) = ([], none, none)
  @studio.make_still()
}

pub fn World.sky(self) -> Sky { Sky(@bearing, F32(@time)) }

// The stroke that's under way, if any.
pub fn World.stroke(self) -> read Stroke? { @jobs.first()?.as_stroke() }

// The tool that's in the glaze or in the artist's hand, if any.
pub fn World.cursor(self) -> Cursor? {
  stroke = @stroke() else return @artist.map(artist => artist.cursor())
  (tool, radius) = (stroke.kit.tool, stroke.kit.radius())
  Cursor { tool, at: stroke.at, radius, heading: stroke.heading(), is_down: true }
}

// The panes that the latest stroke has marked, until they're filled.
pub fn World.marks(self) -> Marks? { @jobs.last()?.as_stroke()?.marks }

// Whether there will be a fill to take back, once the strokes that have been let go are made.
pub fn World.can_take_back(self) -> Bool {
  var can = @studio.last_fill is not none
  for job in @jobs { can = job.leaves_a_fill(can) }
  can
}

pub fn World.is_on_light(self, point: Vec2, pixel: F32) -> Bool {
  is_on_pane = peacock.place_at(point).outline() != chart.no_pane
  reach = if is_on_pane { light_reach } else { max(light_reach, finger_reach * pixel) }
  @is_light_held
    or (point - sky.light_at(@bearing)).length() <= reach
    or (sky.twilight_lantern_at(@bearing) is some(place) and (point - place).length() <= reach)
}

pub fn World.is_curing(self) -> Bool { @stroke()?.kit.tool == :lamp }

// Nobody is working on the glaze, and it has stopped flowing.
pub fn World.is_at_rest(self) -> Bool {
  @jobs.is_empty() and @artist is none and @studio.is_still()
}

pub fn World.obey(edit self, order: Order) {
  claim identical(@studio, old @studio)
  claim @fresh_pattern == if order is :pour(pattern) { some(pattern) } else { old @fresh_pattern }

  // Work only begins with a press that hasn't got the light, when the artist is called, or when a
  // fill is taken back.
  claim if old @is_at_rest() and not @is_at_rest() {
    order is :call_artist
      or (order is :press(_, _) and not old @is_light_held)
      or (order is :take_back and @studio.last_fill is not none)
  }

  // A fill is only asked for by letting go, and never by letting go of the light.
  claim if order is not :lift or old @is_light_held { @fills_due() <= old @fills_due() }

  // Nothing is taken back unless that's ordered, and not then if a stroke of Fill is held.
  claim if order is not :take_back or old @is_fill_held() {
    @take_backs_due() <= old @take_backs_due()
  }

  claim if order is :move_light(_) { identical(self, World { ..old self, bearing: @bearing }) }

  // A pointer that lands on the light holds it until the next lift, and neither its press nor its
  // drag touches the work.
  claim @is_light_held == match order {
    :land(point, pixel) => (old self).is_on_light(point, pixel)
    :lift => false
    else => old @is_light_held
  }

  claim if (old self).is_for_light(order) { have_same_work(self, old self) }

  match order {
    :land(point, pixel) => @is_light_held = @is_on_light(point, pixel)
    :press(point, kit) => if not @is_light_held { @begin(:stroke(Stroke(kit, point))) }
    :drag(point) if @is_light_held => @bearing = plane.bearing_of(point)
    :drag(point) => if edit @last_begun() is some(stroke) { stroke.aim_at(point) }
    :lift => {
      if @is_light_held { @call_off_fill() }
      @is_light_held = false
      if edit @last_begun() is some(stroke) { stroke.lift() }
    }
    :call_off_fill => @call_off_fill()
    :take_back if @is_fill_held() => @call_off_fill()
    :take_back => if @can_take_back() { @begin(:take_back) }
    :move_light(bearing) => @bearing = bearing
    :call_artist => (@jobs, @artist) = ([], Artist())
    :dismiss_artist => @dismiss_artist()
    :pour(pattern) => @fresh_pattern = pattern
  }
}

// The artist gives way at once, but the person's own strokes are each made in full.
fn World.begin(edit self, take job: Job) {
  @dismiss_artist()
  if edit @last_begun() is some(earlier) {
    earlier.call_off_fill()
    earlier.lift()
  }

  @jobs.push(job)
}

fn World.dismiss_artist(edit self) {
  if @artist is not none { (@jobs, @artist) = ([], none) }
}

fn World.call_off_fill(edit self) {
  if edit @last_begun() is some(stroke) { stroke.call_off_fill() }
}

fn World.is_fill_held(self) -> Bool {
  @last_begun() is some(stroke) and stroke.kit.tool == :fill and stroke.is_held
}

// The person's latest job, if it's a stroke. It's the only one that they may still be holding.
fn World.last_begun(self) -> edit Stroke? {
  if @artist is not none or @jobs.is_empty() { return none }
  if edit @jobs[@jobs.size - 1] is :stroke(stroke) { stroke } else { none }
}

spec fn World.fills_due(self) -> Int {
  @jobs.count(job => job is :stroke(stroke) and stroke.is_fill_due())
}

spec fn World.take_backs_due(self) -> Int { @jobs.count(job => job is :take_back) }

// A lift lets go of all that's in hand, so it would also end a stroke that the person was holding.
spec fn World.is_for_light(self, order: Order) -> Bool {
  match order {
    :move_light(_) | :land(_, _) => true
    :press(_, _) | :drag(_) => @is_light_held
    :lift => @is_light_held
      and (@artist is not none or not (@jobs.last() is some(:stroke(stroke)) and stroke.is_held))
    :call_off_fill | :take_back | :call_artist | :dismiss_artist | :pour(_) => false
  }
}

// The two worlds differ in nothing but the sky.
spec fn have_same_work(one: World, other: World) -> Bool {
  identical(one, World {
    ..other,
    bearing: one.bearing,
    is_light_held: one.is_light_held,
    time: one.time,
  })
}

// What the next step will do to the glaze.
pub fn World.next_act(self) -> Act { next_move(@jobs, @artist, @studio.last_fill).act }

pub fn World.step(edit self, is_day_passing: Bool) {
  claim keeps_every_count(old @studio.glaze, @studio.glaze)
  claim keeps_what_is_cured(old @studio.glaze, @studio.glaze)
  claim if old @is_at_rest() { identical(@studio, old @studio) and @is_at_rest() }

  // Only a fill, or taking one back, changes a color. Each is done whole in one step, which does
  // nothing else to the glaze.
  spec next = (old self).next_act()
  claim if next is :fill(fill) {
    only_fills(old @studio.glaze, @studio.glaze, fill.marks, fill.recipe.keeps_combing)
      and @studio.is_still()
      and Studio.fill.calls.size == 1
      and notes_fill(old @studio, @studio, fill)
  } else if next is :take_back(marks) {
    (old @studio).last_fill is some(past)
      and identical(past.marks, marks)
      and takes_back(old @studio.glaze, @studio.glaze, past)
      and @studio.is_still()
      and @studio.last_fill is none
  } else {
    keeps_every_color(old @studio.glaze, @studio.glaze)
  }

  // The last fill outlasts the other tools, for as long as its panes have a wet flake.
  claim if next is :touch(_) | :nothing {
    identical(@studio.last_fill, old @studio.last_fill)
      or ((old @studio).last_fill is some(past)
        and not @studio.glaze.would_fill_any(past.marks)
        and @studio.last_fill is none)
  }

  claim before Studio.fill(_, fill) { next is :fill(asked) and identical(asked, fill) }

  // The jobs and the artist go on in the same way under any sky. The studio, which knows nothing of
  // the light, takes one step, with the touch that they make.
  spec hands = next_move(old @jobs, old @artist, old @studio.last_fill)
  claim identical((@jobs, @artist), (hands.jobs, hands.artist))
  claim before Studio.step(_, touch) {
    if next is :touch(made) { identical(touch, some(made)) } else { touch is none }
  }

  claim Studio.step.calls.size == 1 and @is_light_held == old @is_light_held
  claim @fresh_pattern == old @fresh_pattern

  @time += step_seconds
  if is_day_passing and not @is_light_held { @bearing = sky.later(@bearing, step_seconds) }
  Move { act, combing, jobs, artist } = next_move(@jobs, @artist, @studio.last_fill)
  (@jobs, @artist, @combing) = (jobs, artist, combing)
  match act {
    :fill(fill) => await @studio.fill(fill)
    :take_back(_) => @studio.take_back()
    :touch(_) | :nothing => {}
  }

  if act.is_recoloring() { @edition += 1 }
  touch = if act is :touch(made) { some(made) } else { none }
  @studio.step(touch)
  if touch?.tool == :lamp and not @is_curing() { await @studio.forget_cured_fill() }
}
