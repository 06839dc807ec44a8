// Keeps the player's colony in the browser, where all of their tabs share it. Only one tab runs it
// at a time, or each would keep saving over the other's work. The rest follow that tab's saves.
import storage
import widgets/toasts
import ./game
import ./rules/colony { Colony }
import ./rules/saved { Saved }

const seconds_between_saves = 3.0

live slot =
  storage.slot<Saved?>("colony", none, shows_notice: false, on.outside_change: follow_other_tab())

pub live has_failed = @slot.has_failed

pub fn saved_colony() -> Colony? { @slot.value?.restore() }

pub type Contents = empty | colony | broken

pub live contents: Contents = if saved_colony() is not none {
  :colony
} else if @slot.is_unreadable or @slot.found is not none {
  :broken
} else {
  :empty
}

// What this tab has that the save doesn't. Play is left to add up, and a change is never kept
// waiting for more than a frame.
type Unsaved = nothing | play(seconds: F64) | change

var unsaved = Unsaved.nothing

pub fn save_now() {
  if game.is_visiting { return }
  @unsaved = :change
  save_unless_overtaken()
}

// Other tabs pause when they hear this one's save. That waits until some time has passed, since a
// save made now might be the same as theirs, and go unheard.
pub fn take_over() { @unsaved = :change }

pub fn count_play(seconds: F64) {
  if seconds == 0.0 { return }
  played = match @unsaved {
    :nothing => seconds
    :play(earlier) => earlier + seconds
    :change => return save_now()
  }

  if played > seconds_between_saves { save_now() } else { @unsaved = :play(played) }
}

// A hidden tab may be closed without warning, and one that comes back may have missed a save.
task save_on_leaving {
  loop {
    await Window.wait_for(["visibilitychange", "pagehide"])
    save_unless_overtaken()
  }
}

// A tab that follows another's save has nothing unsaved, so it never puts an older colony over it.
fn save_unless_overtaken() {
  follow_missed_save()
  if game.is_visiting or @unsaved is :nothing { return }
  @slot.set(Saved.of(game.colony))
  @unsaved = :nothing
}

// A page that's frozen, or waiting for Back, doesn't hear other tabs' saves. If it has missed one,
// the slot calls `follow_other_tab` before this returns.
pub fn follow_missed_save() { @slot.read_again() }

fn follow_other_tab() {
  theirs = saved_colony() else return
  if not game.is_visiting and not game.is_paused {
    toasts.show("Paused, since your colony is open in another tab.")
  }

  game.follow(theirs)
  @unsaved = :nothing
}
