// Going between the grown mound and the player's own colony, and starting a new one.
import widgets/dialog
import ./brush
import ./game { Showing }
import ./rules/colony { Colony }
import ./rules/mounds
import ./saving

// Whether the player has a colony, in this tab or in the save.
pub live has_colony = game.showing is not :welcome or saving.contents == :colony

// A broken save only matters to a tab that has no colony of its own to go on with.
pub fn cannot_open() -> Bool { game.showing is :welcome and saving.contents == :broken }

pub fn visit_grown_mound() {
  if game.is_visiting { return }
  saving.save_now()
  change_to(:visit(game.colony), mounds.grown())
}

pub action go_home() {
  skip if running

  match game.showing {
    :own_colony => {}
    :visit(waiting) => change_to(:own_colony, waiting)
    :welcome => {
      if cannot_open() and not await agrees_to_replace() { return }
      change_to(:own_colony, saving.saved_colony() else mounds.founding())
    }
  }
}

fn agrees_to_replace() -> Bool {
  await dialog.confirm(
    "Replace the colony that couldn't be opened?",
    accept: "Replace it",
    is_destructive: true,
  )
}

// Another tab's save may leave nothing to ask the player about.
task drop_question {
  run while not cannot_open()

  go_home.stop()
}

pub fn start_over() {
  if not await agrees_to_abandon() { return }

  // A missed save is followed now, or else it would take the new colony's place as that's saved.
  saving.follow_missed_save()
  change_to(:own_colony, mounds.founding())
}

fn agrees_to_abandon() -> Bool {
  await dialog.confirm(
    "Abandon this mound?",
    detail: "You'll begin again with one chamber.",
    accept: "Abandon it",
    is_destructive: true,
  )
}

fn change_to(take showing: Showing, take colony: Colony) {
  brush.forget_tap()
  game.show(showing, colony)
}
