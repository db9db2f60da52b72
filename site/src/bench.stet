// What the person has chosen and asked for. The frame loop in app.stet collects it from here.
import gpu
import shading { Vec2 }
import storage
import ./combing { Sample }
import ./cursor { Cursor }
import ./dyes { Dyes }
import ./flake { Flake }
import ./glaze { Glaze }
import ./marks { Marks }
import ./routine { Stage }
import ./sky
import ./stroke { Kit, Stroke }
import ./touch { Tool }
import ./world { Order, World }

pub var kit = Kit {}
pub var is_day_passing = true
pub var keeps_combing = true

live saved_dyes = storage.slot("dyes", Dyes {}, shows_notice: false)
pub live dyes = @saved_dyes.value

// These follow the world, for the controls to show.
pub var minute = 9 * 60
pub var is_on_light = false
pub var cured_count = 0
pub var artist_stage: Stage? = none
pub var combed_minute: Int? = none
pub var tally: Tally? = none
pub var can_take_back = false

pub table Change | label: Str {
  fill           | "filled"
  take_back      | "put back"
}

// How many flakes were filled or put back, and how many cured ones were left in their panes.
pub data Tally { change: Change, changed: Int, left: Int }

var orders: List<Order> = []

pub fn ask(order: Order) { @orders.push(order) }

pub fn press(point: Vec2) {
  @tally = none
  ask(:press(point, Kit { ..@kit, recipe: @dyes.recipe(@keeps_combing) }))
}

pub fn take_orders() -> List<Order> { replace(edit @orders, []) }

pub fn follow(world: World, pointer: Vec2?, pixel: F32) {
  @minute = sky.minute_at(world.bearing)
  @can_take_back = world.can_take_back()
  @artist_stage = world.artist.map(artist => artist.stage())
  @is_on_light = (world.jobs.is_empty() or world.artist is not none)
    and pointer is some(point)
    and world.is_on_light(point, pixel)

  // The tool in hand may not be the one that's picked, as when it's the artist's.
  if (world.cursor()?.tool else @kit.tool) != :comb { forget_hour() }
}

// No sample is skipped, since a quick stroke may only be in the glaze for one step.
pub action name_hour(take sample: Sample) {
  overlap if running

  if await sample.minute() is some(found) { @combed_minute = found }
}

pub fn forget_hour() {
  name_hour.stop()
  @combed_minute = none
}

pub action count_cured(flakes: gpu.Buffer<Flake>) {
  restart if running

  @cured_count = await flakes.count(flake => flake.is_cured).read()
}

// The old tally goes first, so that a screen reader hears the new one even if it's the same.
pub action count_change(change: Change, glaze: Glaze, marks: Marks) {
  restart if running

  @tally = none
  (changed, left) = (glaze.count_marked(marks, false), glaze.count_marked(marks, true))
  @tally = Tally { change, changed: await changed.read(), left: await left.read() }
}

// What the page has said of the work goes with its peacock.
pub fn forget_work() {
  forget_hour()
  count_change.stop()
  @tally = none
}

// There's no world to follow while there's no GPU.
pub fn forget_fill() { @can_take_back = false }

// The tool that's at work, or else the one that's waiting under the pointer.
pub fn cursor(world: World, pointer: Vec2?) -> Cursor? {
  if world.cursor() is some(working) { return working }
  if @is_on_light {
    none
  } else {
    Cursor { tool: @kit.tool, at: try pointer, radius: @kit.radius() }
  }
}

// The panes that are marked, or else those that a press would mark.
pub fn marks(world: World, would_press: Vec2?) -> Marks? {
  if world.marks() is some(marked) { return marked }
  if @kit.tool == :fill { Stroke(@kit, try would_press).marks } else { none }
}

// ## The controls

pub fn pick(tool: Tool) {
  if tool != :fill { ask(:call_off_fill) }
  (@kit.tool, @tally) = (tool, none)
  if tool != :comb { forget_hour() }
  ask(:dismiss_artist)
}

pub fn resize_tool(size: F32) { @kit.size = size.clamp(0.3, 2.5) }

pub fn toggle_mask() { @kit.is_masked = not @kit.is_masked }

pub fn toggle_alike() { @kit.marks_alike = not @kit.marks_alike }

pub fn toggle_combing() { @keeps_combing = not @keeps_combing }

pub fn choose_dyes(chosen: Dyes) { @saved_dyes.set(chosen) }

pub fn toggle_day() { @is_day_passing = not @is_day_passing }

pub fn set_clock(to_minute: Int) {
  @minute = to_minute.floor_mod(sky.minutes_in_day)
  ask(:move_light(sky.bearing_at(@minute)))
}
