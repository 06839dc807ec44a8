// The keyboard shortcuts.
import widgets/shortcuts { Command }
import ./brush { Tool }
import ./game

pub type Shortcut = choose(Tool) | cancel_line | pause | hurry

const tool_commands: List<Command<Shortcut>> =
  Tool.all.map(tool => Command { id: Shortcut.choose(tool), label: tool.label, keys: tool.key })

const other_commands: List<Command<Shortcut>> = [
  Command { id: :cancel_line, label: "Drop the line you're drawing", keys: "escape" },
  Command { id: :pause, label: "Pause", keys: "p" },
  Command { id: :hurry, label: "Triple speed", keys: "f" },
]

pub const all: List<Command<Shortcut>> = tool_commands + other_commands

var listener = shortcuts.Listener()

pub fn press_key(event: KeyEvent) {
  shortcut = @listener.press(event, all) else return
  match shortcut {
    :choose(tool) => brush.choose(tool)
    :cancel_line => brush.drop_line()
    :pause => game.toggle_pause()
    :hurry => game.toggle_fast()
  }
}
