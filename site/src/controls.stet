// The bar of controls below the window.
import icons { Icon }
import widgets/dialog
import ./bench
import ./fill_choices { FillChoices }
import ./grip
import ./help { Help }
import ./patterns { Pattern }
import ./sky
import ./touch { Tool }

pub view Controls() {
  // A second finger may land here, where the canvas doesn't hear of it.
  <footer class="bar" on.pointerdown={grip.call_off_fill()}>
    if bench.kit.tool == :fill { <FillChoices/> }
    <div class="groups">
      <Tools/>
      <Clock/>
      <div class="group">
        <ArtistSwitch/>
        <FreshGlaze/>
        <Help/>
      </div>
    </div>
    <p class="hint" role="status">
      if bench.artist_stage is some(stage) {
        {stage.caption}
        <em>" Touch the glass to take over."</em>
      } else {
        {bench.kit.tool.hint}
      }
    </p>
  </footer>
}

view Tools() {
  <div class="group tools">
    <div class="segmented" role="group" aria-label="Tool">
      for tool in Tool.all {
        <button aria-pressed={bench.kit.tool == tool} on.click={bench.pick(tool)}>
          <Icon name={icon_of(tool)}/>
          {tool.label}
        </button>
      }
    </div>
    <input
      type="range"
      class="size"
      aria-label="Tool size"
      data-tip="Tool size"
      min="0.3"
      max="2.5"
      step="0.1"
      value={F64(bench.kit.size)}
      on.input={bench.resize_tool(F32(value))}
    />
    <button
      class="ghost"
      aria-label="One feather"
      aria-pressed={bench.kit.is_masked}
      data-tip="Work only on the first feather that a stroke meets"
      on.click={bench.toggle_mask()}
    >
      <Icon name={icons.feather}/>
      <span class="wide-only">"One feather"</span>
    </button>
  </div>
}

table icon_of(tool: Tool) -> icons.Drawing {
  :comb   => icons.brush_cleaning
  :magnet => icons.magnet
  :lamp   => icons.flashlight
  :fill   => icons.palette
}

view Clock() {
  live label = if bench.is_day_passing { "Hold the light still" } else { "Let the day pass" }

  <div class="group clock">
    <button class="ghost icon" aria-label={@label} data-tip={@label} on.click={bench.toggle_day()}>
      <Icon name={if bench.is_day_passing { icons.pause } else { icons.play }}/>
    </button>
    <input
      type="range"
      class="hours"
      aria-label="Time of day"
      aria-valuetext={clock_face(bench.minute)}
      min="0"
      max={sky.minutes_in_day - 1}
      value={bench.minute}
      on.input={bench.set_clock(value)}
    />
    <time>{clock_face(bench.minute)}</time>
  </div>
}

// The minutes go by too quickly to read, so they're shown in tens.
pub fn clock_face(minute: Int) -> Text { "{(minute / 60).zero_pad(2)}:{minute % 60 / 10}0" }

expect clock_face(9 * 60 + 7) == "09:00" and clock_face(1439) == "23:50"

// There's no undoing her work, so the person is asked first.
action toggle_artist() {
  skip if running

  if bench.artist_stage is not none {
    bench.ask(:dismiss_artist)
    return
  }

  detail = "She'll comb over much of what isn't cured, and cure three of its eyes."
  if await dialog.confirm(
    "Let the artist rework this peacock?",
    detail: detail,
    accept: "Let her",
  ) {
    bench.ask(:call_artist)
  }
}

view ArtistSwitch() {
  <button
    class="ghost"
    aria-label="Artist"
    aria-pressed={bench.artist_stage is not none}
    data-tip="Watch the artist at work"
    on.click={toggle_artist()}
  >
    <Icon name={icons.hand}/>
    <span class="wide-only">"Artist"</span>
  </button>
}

view FreshGlaze() {
  var is_choosing = false

  fn choose(pattern: Pattern) {
    bench.ask(:pour(pattern))
    @is_choosing = false
  }

  <button
    class="ghost"
    aria-label="New peacock"
    data-tip="Start a new peacock"
    on.click={@is_choosing = true}
  >
    <Icon name={icons.file_plus}/>
    <span class="wide-only">"New"</span>
  </button>
  if @is_choosing {
    <dialog.Dialog aria-label="Start a new peacock" on.close={@is_choosing = false}>
      <h2>"Start a new peacock"</h2>
      <p>"It takes the place of this one, cured parts and all. How should it come?"</p>
      <div class="patterns">
        for pattern in Pattern.all {
          <button aria-label={pattern.label} on.click={choose(pattern)}>
            <strong>{pattern.label}</strong>
            <small>{pattern.about}</small>
          </button>
        }
      </div>
      <button autofocus on.click={@is_choosing = false}>"Keep this one"</button>
    </dialog.Dialog>
  }
}
