// A game about building a termite mound whose chimneys air its gardens.
import widgets/dialog
import widgets/shortcuts { Command }
import widgets/toasts
import widgets/tooltips
import ./brush { Tool }
import ./caption { Caption }
import ./clock { ClockBar }
import ./game
import ./panel { Panel }
import ./stage { Stage }
import ./toolbar { Toolbar }

type Shortcut = choose(Tool) | cancel_line | pause | hurry

const commands: List<Command<Shortcut>> = Tool.all.map(tool => Command {
  id: Shortcut.choose(tool),
  label: tool.label,
  keys: tool.key,
})
  + [
    Command { id: Shortcut.cancel_line, label: "Drop the line you're drawing", keys: "escape" },
    Command { id: Shortcut.pause, label: "Pause", keys: "p" },
    Command { id: Shortcut.hurry, label: "Triple speed", keys: "f" },
  ]

var listener = shortcuts.Listener()

fn run_shortcut(event: KeyEvent) {
  shortcut = @listener.press(event, commands) else return
  match shortcut {
    :choose(tool) => brush.choose(tool)
    :cancel_line => brush.cancel()
    :pause => game.toggle_pause()
    :hurry => game.toggle_fast()
  }
}

view Page() {
  <main class="dark" on.keydown={run_shortcut(event)}>
    <Stage/>
    <ClockBar/>
    <Caption/>
    <Toolbar/>
    <Panel/>
    <dialog.ConfirmDialog/>
    <toasts.ToastList/>
    <tooltips.Tooltips/>
  </main>
}
