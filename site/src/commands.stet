// The shortcuts that work while a chapter is being highlighted.
import widgets/dialog
import widgets/shortcuts { Command }
import ./desk
import ./heading_menu
import ./library
import ./modes
import ./pen

pub type Action = link | hint | heading | delete | cancel | undo | redo | help

const all_commands: List<Command<Action>> = [
  Command { id: :link, label: "Link the next highlight to this card", keys: "l" },
  Command { id: :hint, label: "Write this card’s hint", keys: "h" },
  Command { id: :delete, label: "Delete this card", keys: "delete" },
  Command { id: :heading, label: "Set this paragraph’s heading level", keys: "o" },
  Command { id: :cancel, label: "Cancel or deselect", keys: "escape" },
  Command { id: :undo, label: "Undo", keys: "mod+z" },
  Command { id: :redo, label: "Redo", keys: "mod+shift+z" },
  Command { id: :help, label: "Show these shortcuts", keys: "?" },
]

// This is the key that a Mac calls Delete. The help doesn't list it a second time.
const aliases: List<Command<Action>> = [Command { id: :delete, label: "", keys: "backspace" }]

var listener = shortcuts.Listener()
var shows_help = false

pub fn press(event: KeyEvent) {
  if not library.is_open or modes.current != :highlight or heading_menu.is_open { return }
  if @listener.press(event, all_commands + aliases) is some(chosen) { run(chosen) }
}

pub fn run(chosen: Action) {
  match chosen {
    :link => desk.toggle_linking()
    :hint => if desk.selected is not none { Window.focus("hint") }
    :heading => heading_menu.open_at_caret()
    :delete => if desk.selected_id is some(id) { desk.remove(id) }
    :cancel => cancel()
    :undo => library.undo()
    :redo => library.redo()
    :help => @shows_help = true
  }
}

fn cancel() {
  if pen.covered is not none {
    pen.cancel()
  } else if desk.is_linking {
    desk.toggle_linking()
  } else {
    desk.deselect()
  }
}

pub view Help() {
  if @shows_help {
    <dialog.Dialog aria-label="Shortcuts" on.close={@shows_help = false}>
      <h2>"Shortcuts"</h2>
      <p>
        "In the chapter, ← and → move by a word, and ↑ and ↓ by a sentence. "
        "Hold Shift to take in more words, and press Enter to highlight them."
      </p>
      <shortcuts.Sheet commands={all_commands}/>
      <footer><button on.click={@shows_help = false}>"Close"</button></footer>
    </dialog.Dialog>
  }
}
