// A game about building a termite mound whose chimneys air its gardens.
import widgets/shortcuts { Command }
import ./brush { Tool }
import ./caption { Caption }
import ./stage { Stage }
import ./toolbar { Toolbar }

type Shortcut = choose(Tool) | cancel_line

const commands: List<Command<Shortcut>> = Tool.all.map(tool => Command {
  id: Shortcut.choose(tool),
  label: tool.label,
  keys: tool.key,
}) + [Command { id: Shortcut.cancel_line, label: "Drop the line you're drawing", keys: "escape" }]

var listener = shortcuts.Listener()

fn run_shortcut(event: KeyEvent) {
  shortcut = @listener.press(event, commands) else return
  match shortcut {
    :choose(tool) => brush.choose(tool)
    :cancel_line => brush.cancel()
  }
}

view Page() {
  <main class="dark" on.keydown={run_shortcut(event)}>
    <Stage/>
    <Caption/>
    <Toolbar/>
  </main>
}
