// The sheet that explains the window, and lists the shortcuts.
import icons { Icon }
import widgets/dialog
import widgets/shortcuts
import ./hotkeys

var is_open = false

pub fn open() { @is_open = true }

pub view Help() {
  <button class="ghost icon" aria-label="Help" data-tip="Help" on.click={open()}>
    <Icon name={icons.circle_question_mark}/>
  </button>
  if @is_open {
    <dialog.Dialog class="help" aria-label="How it works" on.close={@is_open = false}>
      <h2 tabindex="-1" autofocus>"How it works"</h2>
      <p>
        "Each flake is a tiny mirror, and its angle decides the hour when it flashes. The direction of a stroke sets that hour, and means the same all over the peacock: left is dawn, up is noon, right is dusk and down is midnight, when the lantern shines."
      </p>
      <p>
        "The yellow arrow at the comb's rim shows which way to stroke for the present hour. While you comb, the page names the hour that you're setting, and a gold ring shows where the light will have to be."
      </p>
      <p>
        "The magnet makes bands that ripple as the light moves. The lamp cures flakes for good, so that you can rework the rest. Cured flakes look violet while the comb, the magnet or the lamp is near."
      </p>
      <p>
        "Fill puts fresh flakes in your own colors in place of the wet ones, and leaves those that are cured. Press on a pane or drag across several to mark them, and let go to fill them. Escape calls it off before you let go."
      </p>
      <p>
        "Choose a color by name, or press its swatch for any other. Painted is the color that a new peacock has at each place. You can mix in a second. All alike marks every pane of the same kind, such as every pupil. Keep the combing gives each fresh flake the old one's angle, and without it they lie almost flat."
      </p>
      <p>
        "Take back gives the flakes of your last fill their old colors, and their old angles too if Keep the combing was off. Ctrl+Z or Command+Z does the same while Fill is picked. It still works after you've used the other tools, but leaves any flakes that you've cured since. It goes back one fill only, and not past a reload, a new peacock or work in another tab."
      </p>
      <p>
        "Drag the sun or the lantern to try your work. Scroll or pinch to look closer, and drag with Shift or two fingers to move about."
      </p>
      <p>
        "With a keyboard, Tab to the glass. The arrow keys move the tool, Enter moves it the way of the yellow arrow, and Space holds it down."
      </p>
      <shortcuts.Sheet commands={hotkeys.commands}/>
      <button on.click={@is_open = false}>"Close"</button>
    </dialog.Dialog>
  }
}
