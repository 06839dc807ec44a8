// The colony that's on show, and how it runs.
import widgets/toasts
import ./paint/wisps { Wisps }
import ./rules/colony { Colony }
import ./rules/earth { Tile }
import ./rules/goals { meet_next_goal }
import ./rules/grid { Cell }
import ./rules/mounds
import ./saving

pub type Showing =
  // The grown mound, in a tab that hasn't played a colony yet.
  | welcome
  | own_colony
  // The grown mound, while the player's own colony waits.
  | visit(waiting: Colony)

pub var showing: Showing = if saving.contents == :colony { :own_colony } else { :welcome }
pub var colony = saving.saved_colony() else mounds.grown()
pub var wisps = Wisps()
pub var is_paused = false
pub var is_fast = false

// Whether the colony on show is the grown mound, which has no goals and isn't saved.
pub live is_visiting = @showing is not :own_colony
pub live at_risk = @colony.at_risk()

pub fn advance(seconds: F64) {
  // One last frame can come after the page has been hidden, and saved.
  if @is_paused or not Window.is_visible() { return }
  storm = @colony.weather.next_storm()
  @colony.advance(if @is_fast { 3.0 * seconds } else { seconds })

  // The wisps keep their own pace, since they'd be a blur at triple speed.
  @wisps.advance(seconds, @colony.air)
  if @is_visiting { return }

  if meet_next_goal(edit @colony) is some(goal) {
    toasts.show("Goal met: {goal.title}", kind: :success)
  }

  // From an older save, a second tab would meet the same storm again.
  has_struck = @colony.weather.next_storm() != storm
  if has_struck { saving.save_now() } else { saving.count_play(seconds) }
}

pub fn toggle_pause() {
  if @is_paused { return resume() }
  @is_paused = true
  saving.save_now()
}

fn resume() {
  @is_paused = false
  saving.take_over()
}

pub fn toggle_fast() { @is_fast = not @is_fast }

pub fn plan(cells: [Cell], tile: Tile) {
  @colony.draw(cells, tile)
  saving.save_now()
}

pub fn plan_drawing(drawing: Str) {
  @colony.plan_drawing(drawing)
  saving.save_now()
}

// Puts another colony on show, and sets it going.
pub fn show(take showing: Showing, take colony: Colony) {
  @showing = showing
  @colony = colony
  @wisps = Wisps()
  saving.save_now()
  resume()
}

// Takes another tab's colony in place of this one's own, and leaves that tab to run it.
pub fn follow(take theirs: Colony) {
  match @showing {
    :welcome => {}
    :own_colony => {
      @colony = theirs
      @is_paused = true
    }
    :visit(_) => @showing = :visit(theirs)
  }
}
