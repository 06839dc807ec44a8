// A game about building a termite mound whose chimneys air its gardens.
import widgets/dialog
import widgets/toasts
import widgets/tooltips
import ./caption { Caption }
import ./clock { ClockBar }
import ./commands
import ./panel { Panel }
import ./stage { Stage }
import ./toolbar { Toolbar }

view Page() {
  <main class="dark" on.keydown={commands.press_key(event)}>
    <Stage/>
    <ClockBar/>
    <Caption/>
    <Toolbar/>
    <Panel/>
    <dialog.ConfirmDialog/>
    <toasts.ToastList/>
    <tooltips.Tooltips/>
  </main>
}
