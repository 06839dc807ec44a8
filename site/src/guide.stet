// The card that tells the player what to do next.
import ./game
import ./home
import ./rules/goals { Goal, goals }
import ./suggestion

pub view Guide() {
  <section class="guide">
    if game.is_visiting {
      <h2>"A grown mound"</h2>
      <h3>"Termites build a lung out of mud"</h3>
      <p>
        "By day its thin chimneys warm, and the air in them rises. At night they cool, and it sinks. Either way, the fungus gardens below get a breath."
      </p>
      <p>"You can draw on this mound, but it isn't saved."</p>
      if home.cannot_open() {
        <p class="alert warning" role="alert">"Your saved colony couldn't be opened."</p>
      }
      <button class="primary" on.click={home.go_home()}>
        if home.has_colony { "Back to your colony" } else { "Start your own colony" }
      </button>
    } else if goals.get(game.colony.goals_met) is some(goal) {
      <NextGoal goal={goal}/>
    } else {
      <h2>"Every goal is met"</h2>
      <h3>"A cathedral that breathes"</h3>
      <p>"It began as one stuffy chamber. Keep building for as long as you like."</p>
    }
  </section>
}

view NextGoal(goal: Goal) {
  live progress = goal.progress(game.colony)

  <h2>"Goal {game.colony.goals_met + 1} of {goals.size}"</h2>
  <h3>{goal.title}</h3>
  <p>{goal.advice}</p>
  if game.colony.goals_met == 0 {
    <button class="primary" disabled={suggestion.undrawn.is_empty()} on.click={suggestion.accept()}>
      "Draw it for me"
    </button>
  } else {
    <div class="tally">
      <progress aria-label="Progress" max={goal.needed} value={@progress}></progress>
      <span>{goal.tally(@progress)}</span>
    </div>
  }
}
