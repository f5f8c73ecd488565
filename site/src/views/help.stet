// The button that opens a page of help.
import icons { Icon }
import widgets/dialog
import widgets/shortcuts
import ../state/commands

pub view HelpButton() {
  var is_open = false

  <button class="ghost icon" aria-label="Help" data-tip="Help" on.click={@is_open = true}>
    <Icon name={icons.info}/>
  </button>
  if @is_open {
    <dialog.Dialog class="help" aria-label="How it works" on.close={@is_open = false}>
      <div class="heading">
        <h2>"How it works"</h2>
        <button class="ghost icon" aria-label="Close" on.click={@is_open = false}>
          <Icon name={icons.x}/>
        </button>
      </div>
      <Topics/>
    </dialog.Dialog>
  }
}

view Topics() {
  <div class="topics">
    <div>
      <h3>"Patching"</h3>
      <p>
        "Signals leave a module on the right, and enter on the left. "
        "Drag from one jack to another, or click them in turn."
      </p>
      <p>
        "An input holds one cord, and an output feeds any number. "
        "To replace a cord, drag from its input to another output. "
        "To remove one, pull it from its input and drop it."
      </p>
      <p>"Drag a knob up or down to turn it. A double click or Delete resets it."</p>
      <h3>"Reading a cord"</h3>
      <p>
        "A slow signal travels along its cord. "
        "A sound is too quick for that, so you see a still picture of it. Taller is louder."
      </p>
      <p>
        "The modules run 48,000 times a second, in the order that's printed at their feet. "
        "In a loop something has to go first, so one cord is marked “1 sample late”."
      </p>
      <h3>"A close look"</h3>
      <p>
        "Click a cord, or reach it with Tab and press Enter, to see its signal drawn straight. "
        "Full size is 1. The bars are a tone's overtones, at 1 to 8 times its pitch. "
        "After a Filter, Amplifier, Folder or Echo, the dim line is what went in."
      </p>
      <p>
        "Freeze holds the picture while the sound goes on. "
        "Listen here plays that cord in place of the whole patch, and moves to each cord that you choose. "
        "Neither changes your patch."
      </p>
    </div>
    <div>
      <h3>"Bypass"</h3>
      <p>
        "To hear what a Filter, Amplifier, Folder or Echo does, press its Bypass switch as you play. "
        "While it's bypassed, its “out” carries just what goes into its “in”. "
        "It goes on working unheard, and any changes to it count once you switch it back in."
      </p>
      <h3>"Keys"</h3>
      <p>
        "The row from A to L plays the white notes, and the row above it plays the black ones. "
        "Tab and Enter reach the notes beyond those. "
        "On a jack, Enter picks up a cord or plugs it in, and Delete empties an input."
      </p>
      <shortcuts.Sheet commands={commands.all}/>
    </div>
  </div>
}
