// The keyboard's shortcuts, which work wherever the focus is. keys.stet has those for the glass.
import widgets/shortcuts { Command }
import ./bench
import ./grip
import ./help
import ./taking_back
import ./touch { Tool }

pub type Action =
  | pick(Tool)
  | resize(by: F32)
  | take_back
  | mask
  | hold_light
  | move_light(minutes: Int)
  | help

pub const commands: List<Command<Action>> = [
  Command { id: :pick(:comb), label: "Comb", keys: "c" },
  Command { id: :pick(:magnet), label: "Magnet", keys: "m" },
  Command { id: :pick(:lamp), label: "Lamp", keys: "l" },
  Command { id: :pick(:fill), label: "Fill", keys: "g" },
  Command { id: :take_back, label: "Take back the last fill, while Fill is picked", keys: "mod+z" },
  Command { id: :resize(-0.2), label: "Smaller tool", keys: "[" },
  Command { id: :resize(0.2), label: "Larger tool", keys: "]" },
  Command { id: :mask, label: "One feather at a time", keys: "f" },
  Command { id: :hold_light, label: "Hold or release the light", keys: "p" },
  Command { id: :move_light(-20), label: "Earlier", keys: "," },
  Command { id: :move_light(20), label: "Later", keys: "." },
  Command { id: :help, label: "Help", keys: "?" },
]

var listener = shortcuts.Listener()

pub fn press(event: KeyEvent) {
  // This isn't a command, since it has to work whatever other keys are held.
  if event.key == "Escape" { grip.call_off_fill() }
  chosen = @listener.press(event, commands) else return
  match chosen {
    :pick(tool) => bench.pick(tool)
    :take_back => taking_back.press_keys(event)
    :resize(by) => bench.resize_tool(bench.kit.size + by)
    :mask => bench.toggle_mask()
    :hold_light => bench.toggle_day()
    :move_light(minutes) => bench.set_clock(bench.minute + minutes)
    :help => {
      // Escape would only close the help.
      grip.call_off_fill()
      help.open()
    }
  }
}
