// Fill's choices, which have a row of the bar while it's picked.
import ./bench
import ./dyes { Dye, Dyes, Name, Percent }
import ./taking_back { TakeBack }

pub view FillChoices() {
  fn mix_in(percent: Int) {
    second_percent = Percent.of(percent) else panic("the slider goes from 0 to 100")
    bench.choose_dyes(Dyes { ..bench.dyes, second_percent })
  }

  <div class="groups choices" role="group" aria-label="Fill's choices">
    <div class="group">
      <DyePicker
        label="Color"
        dye={bench.dyes.first}
        on.choose={bench.choose_dyes(Dyes { ..bench.dyes, first: value })}
      />
      <DyePicker
        label="Second color"
        dye={bench.dyes.second}
        on.choose={bench.choose_dyes(Dyes { ..bench.dyes, second: value })}
      />
    </div>
    <label class="group mix">
      "Mix in"
      <input
        type="range"
        aria-label="Mix in the second color"
        aria-valuetext="{bench.dyes.second_percent}%"
        data-tip="The share of flakes that take the second color"
        min="0"
        max="100"
        step="5"
        value={Int(bench.dyes.second_percent)}
        on.input={mix_in(value)}
      />
      <span class="share">"{bench.dyes.second_percent}%"</span>
    </label>
    <div class="group">
      <button
        class="ghost"
        aria-pressed={bench.keeps_combing}
        data-tip="Give each fresh flake the old one's angle"
        on.click={bench.toggle_combing()}
      >
        "Keep the combing"
      </button>
      <button
        class="ghost"
        aria-pressed={bench.kit.marks_alike}
        data-tip="Mark every pane of the same kind"
        on.click={bench.toggle_alike()}
      >
        "All alike"
      </button>
    </div>
    <TakeBack/>
  </div>
}

// The swatch shows the color that's chosen, and opens the browser's own picker.
view DyePicker(label: Str, dye: Dye, on.choose: Dye) {
  <span class="swatch" class.painted={dye.name == :painted}>
    <input
      type="color"
      aria-label="My own {label.lower_ascii()}"
      data-tip="Pick any color"
      value={dye.css()}
      on.input={on.choose(Dye.from_css(value) else return)}
    />
  </span>
  <select aria-label={label} value={dye.name} on.change={on.choose(Dye { ..dye, name: value })}>
    for name in Name.all {
      <option value={name.name}>{name.label}</option>
    }
  </select>
}
