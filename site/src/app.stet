// A game about building a termite mound whose chimneys air its gardens.
import widgets/dialog
import widgets/toasts
import widgets/tooltips
import ./caption { Caption }
import ./clock { ClockBar }
import ./commands
import ./home
import ./panel { Panel }
import ./rules/mounds
import ./stage { Stage }
import ./toolbar { Toolbar }

// A new colony takes the player's yes, unless the page has found no broken save in its way.
claim before mounds.founding() {
  dialog.confirm returned true or home.cannot_open() returned false
}

view Page() {
  <main class="dark" on.keydown={commands.press_key(event)}>
    <Stage/>
    <ClockBar/>
    <Caption/>
    <Toolbar/>
    <Panel/>
    <dialog.ConfirmDialog/>
    <toasts.ToastList/>
    <tooltips.Tooltips/>
  </main>
}
