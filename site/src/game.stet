// The colony that's on show, and all the ways in which the player can change it.
import storage
import widgets/dialog
import widgets/toasts
import ./paint/wisps { Wisps }
import ./rules/colony { Colony }
import ./rules/earth { Tile }
import ./rules/goals { meet_next_goal }
import ./rules/grid { Cell }
import ./rules/mounds
import ./rules/saved { Saved }

const seconds_between_saves = 3.0

live store =
  storage.slot<Saved?>("colony", none, shows_notice: false, on.outside_change: follow_other_tab())

pub live cannot_save = @store.has_failed
var unsaved_seconds = 0.0

pub var colony = saved_colony() else mounds.grown()
pub var wisps = Wisps()
pub var is_paused = false
pub var is_fast = false

// This goes up each time that the player changes mounds, or starts over.
pub var mounds_shown = 0

pub live at_risk = @colony.at_risk()

// While the player visits the grown mound, any colony that they've played in this tab waits here.
pub var is_visiting = saved_colony() is none
var home: Colony? = none
pub live has_home = not @is_visiting or @home is not none or saved_colony() is not none

// Something is saved, but it's no colony, and this tab has none of its own to go on with.
pub fn cannot_open() -> Bool {
  not @has_home and (@store.is_unreadable or @store.found is not none)
}

pub fn toggle_pause() {
  if @is_paused { return resume() }
  @is_paused = true
  save()
}

// This tab will save once any time has passed, and so take the colony over from another that's
// running it. A save made sooner might be the same as that tab's own, and go unheard.
fn resume() {
  @is_paused = false
  @unsaved_seconds = seconds_between_saves
}

pub fn toggle_fast() { @is_fast = not @is_fast }

pub fn advance(seconds: F64) {
  // One last frame can come after the page has been hidden, and saved.
  if @is_paused or not Window.is_visible() { return }
  storm = @colony.weather.next_storm()
  @colony.advance(if @is_fast { 3.0 * seconds } else { seconds })

  // The wisps keep their own pace, since they'd be a blur at triple speed.
  @wisps.advance(seconds, @colony.air)
  if @is_visiting { return }

  if meet_next_goal(edit @colony) is some(goal) {
    toasts.show("Goal met: {goal.title}", kind: :success)
  }

  @unsaved_seconds += seconds

  // From an older save, a second tab would meet the same storm again.
  has_struck = @colony.weather.next_storm() != storm
  if has_struck or @unsaved_seconds > seconds_between_saves { save() }
}

pub fn plan(cells: [Cell], tile: Tile) {
  @colony.draw(cells, tile)
  save()
}

pub fn plan_drawing(drawing: Str) {
  @colony.plan_drawing(drawing)
  save()
}

pub fn visit_grown_mound() {
  if @is_visiting { return }
  save()
  @home = @colony
  @is_visiting = true
  show(mounds.grown())
}

pub action go_home() {
  skip if running

  if not @is_visiting { return }
  if cannot_open() and not await agrees_to_replace() { return }
  @is_visiting = false
  show(@home.take() else saved_colony() else mounds.founding())
}

fn agrees_to_replace() -> Bool {
  await dialog.confirm(
    "Replace the colony that couldn't be opened?",
    accept: "Replace it",
    is_destructive: true,
  )
}

// The player has agreed to lose their colony, so a save that this page has missed doesn't stop it.
pub fn start_over() {
  _ = catch_up()
  show(mounds.founding())
}

fn show(take next: Colony) {
  @colony = next
  @mounds_shown += 1
  @wisps = Wisps()
  save()
  resume()
}

fn saved_colony() -> Colony? { @store.value?.restore() }

fn save() {
  if @is_visiting or catch_up() { return }
  @store.set(Saved.of(@colony))
  @unsaved_seconds = 0.0
}

// A page that's frozen, or waiting for Back, doesn't hear other tabs' saves. If it has missed a
// colony, this has it follow that one, and returns true.
fn catch_up() -> Bool {
  known = @store.found
  @store.read_again()
  @store.found != known and saved_colony() is not none
}

// A hidden tab may be closed without warning. One that's following another has nothing to add.
task save_on_leaving {
  loop {
    await Window.wait_for(["visibilitychange", "pagehide"])
    if not catch_up() and @unsaved_seconds > 0.0 { save() }
  }
}

// Only one tab runs the colony at a time, or each would keep saving over the other's work.
fn follow_other_tab() {
  // There may no longer be anything to ask the player about.
  if not cannot_open() { go_home.stop() }

  theirs = saved_colony() else return
  if @is_visiting {
    if @home is not none { @home = theirs }
    return
  }

  if not @is_paused {
    toasts.show("Paused, since your colony is open in another tab.")
  }

  @colony = theirs
  @unsaved_seconds = 0.0
  @is_paused = true
}
