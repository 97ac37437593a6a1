// The page's keyboard shortcuts. The keys that aim at the hall are in hall_view.stet.
import widgets/shortcuts { Command }
import ./drafting { Tool }
import ./help
import ./session

type Action = choose(Tool) | undo | redo | pause | reset_view | help

const commands: List<Command<Action>> = [
  Command { id: :choose(:look), label: "Look", keys: "1" },
  Command { id: :choose(:rail), label: "Draw a loop", keys: "2" },
  Command { id: :choose(:transfer), label: "Add a transfer point", keys: "3" },
  Command { id: :choose(:counter), label: "Add a counter", keys: "4" },
  Command { id: :choose(:erase), label: "Erase", keys: "5" },
  Command { id: :undo, label: "Undo", keys: "mod+z" },
  Command { id: :redo, label: "Redo", keys: "mod+shift+z" },
  Command { id: :pause, label: "Pause or play", keys: "p" },
  Command { id: :reset_view, label: "Reset the view", keys: "0" },
  Command { id: :help, label: "Help", keys: "?" },
]

var listener = shortcuts.Listener()

pub fn run_shortcut(event: KeyEvent) {
  match @listener.press(event, commands) else return {
    :choose(tool) => drafting.choose(tool)
    :undo => drafting.take_back()
    :redo => drafting.put_back()
    :pause => session.set_speed(if session.speed == :paused { :normal } else { :paused })
    :reset_view => session.reset_view()
    :help => help.open()
  }
}

pub view Shortcuts() {
  <shortcuts.Sheet commands={commands}/>
}
