// The colony that's on show, and all the ways in which the player can change it.
import widgets/dialog
import widgets/toasts
import ./paint/wisps { Wisps }
import ./rules/colony { Colony }
import ./rules/earth { Tile }
import ./rules/goals { meet_next_goal }
import ./rules/grid { Cell }
import ./rules/mounds
import ./saving

pub var colony = saving.saved_colony() else mounds.grown()
pub var wisps = Wisps()
pub var is_paused = false
pub var is_fast = false

// This goes up each time that the player changes mounds, or starts over.
pub var mounds_shown = 0

pub live at_risk = @colony.at_risk()

// While the player visits the grown mound, any colony that they've played in this tab waits here.
pub var is_visiting = saving.contents != :colony
var home: Colony? = none
pub live has_home = not @is_visiting or @home is not none or saving.contents == :colony

// Something is saved, but it's no colony, and this tab has none of its own to go on with.
pub fn cannot_open() -> Bool { not @has_home and saving.contents == :broken }

pub fn toggle_pause() {
  if @is_paused { return resume() }
  @is_paused = true
  saving.save_now()
}

fn resume() {
  @is_paused = false
  saving.take_over()
}

pub fn toggle_fast() { @is_fast = not @is_fast }

pub fn advance(seconds: F64) {
  // One last frame can come after the page has been hidden, and saved.
  if @is_paused or not Window.is_visible() { return }
  storm = @colony.weather.next_storm()
  @colony.advance(if @is_fast { 3.0 * seconds } else { seconds })

  // The wisps keep their own pace, since they'd be a blur at triple speed.
  @wisps.advance(seconds, @colony.air)
  if @is_visiting { return }

  if meet_next_goal(edit @colony) is some(goal) {
    toasts.show("Goal met: {goal.title}", kind: :success)
  }

  // From an older save, a second tab would meet the same storm again.
  has_struck = @colony.weather.next_storm() != storm
  if has_struck { saving.save_now() } else { saving.count_play(seconds) }
}

pub fn plan(cells: [Cell], tile: Tile) {
  @colony.draw(cells, tile)
  saving.save_now()
}

pub fn plan_drawing(drawing: Str) {
  @colony.plan_drawing(drawing)
  saving.save_now()
}

pub fn visit_grown_mound() {
  if @is_visiting { return }
  saving.save_now()
  @home = @colony
  @is_visiting = true
  show(mounds.grown())
}

pub action go_home() {
  skip if running

  if not @is_visiting { return }
  if cannot_open() and not await agrees_to_replace() { return }
  @is_visiting = false
  show(@home.take() else saving.saved_colony() else mounds.founding())
}

// Another tab's save may leave nothing to ask the player about.
task drop_question {
  run while not cannot_open()

  go_home.stop()
}

fn agrees_to_replace() -> Bool {
  await dialog.confirm(
    "Replace the colony that couldn't be opened?",
    accept: "Replace it",
    is_destructive: true,
  )
}

// The player has agreed to lose their colony, so a save that this page has missed doesn't stop it.
pub fn start_over() {
  saving.follow_missed_save()
  show(mounds.founding())
}

fn show(take next: Colony) {
  @colony = next
  @mounds_shown += 1
  @wisps = Wisps()
  saving.save_now()
  resume()
}

// Takes another tab's colony in place of this one's own, and leaves that tab to run it.
pub fn follow(take theirs: Colony) {
  if not @is_visiting {
    @colony = theirs
    @is_paused = true
  } else if @home is not none {
    @home = theirs
  }
}
