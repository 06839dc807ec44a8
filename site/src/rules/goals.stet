// What the player is asked to do, in order. A goal that has been met stays met.
import ./colony { Colony }
import ./grid { meters }

pub type Measure = drafty_gardens | workers | breathing_height | storms_weathered(level: Int)

pub data Goal { title: Text, advice: Text, measure: Measure, needed: Int }

pub const goals: List<Goal> = [
  Goal {
    title: "Get a draft to a garden",
    advice: "Air only moves round a loop. Trace the faint circles with Tunnel and the squares with Wall, to make one thin chimney and one sheltered shaft.",
    measure: :drafty_gardens,
    needed: 1,
  },
  Goal {
    title: "Raise 18 workers",
    advice: "A garden in fresh air feeds four workers, but a dead end gets no draft. Run a loop through the other garden too. Dig below to earn the pellets.",
    measure: :workers,
    needed: 18,
  },
  Goal {
    title: "Raise 34 workers",
    advice: "Draw more gardens, right in the path of the air. Workers plant the freshest empty chamber first, and every four workers can build one tile higher.",
    measure: :workers,
    needed: 34,
  },
  Goal {
    title: "Breathe at 5 m",
    advice: "A taller chimney pulls harder and lets in more fresh air. Carry a loop higher, and wall off its old top so that the air can't take a short cut.",
    measure: :breathing_height,
    needed: 10,
  },
  Goal {
    title: "Breathe at 9 m",
    advice: "Each garden uses up some of the air for the next. Where the wisps turn pink, add a chimney, or raise a second turret with a loop of its own.",
    measure: :breathing_height,
    needed: 18,
  },
  Goal {
    title: "Raise 120 workers",
    advice: "That takes 28 gardens in fresh air. The draft turns round at dusk, so the last garden in line by day is the first by night.",
    measure: :workers,
    needed: 120,
  },
  Goal {
    title: "Weather a storm at 9 m",
    advice: "Keep a draft at 9 m, and lose no tile. Above 5 m, shelter a chimney with a wall on the storm's side, in every row. Lower down, any wall beside it will do. Leave some of it open to the sky, or it won't draw.",
    measure: :storms_weathered(18),
    needed: 1,
  },
]

pub fn Goal.progress(self, colony: Colony) -> Int {
  air = colony.air
  match @measure {
    :drafty_gardens => colony.gardens.crops.count((cell, _) => air.draft_at(cell) > 0)
    :workers => colony.workers.size
    :breathing_height => air.breathing_height()
    :storms_weathered(level) => {
      strike = colony.last_strike else return 0
      was_last_goal = strike.goals_met >= goals.size - 1
      if was_last_goal and strike.fallen.is_empty() and strike.breathing_height >= level {
        1
      } else {
        0
      }
    }
  }
}

pub fn Goal.is_met(self, colony: Colony) -> Bool { @progress(colony) >= @needed }

// Marks the colony's next goal as met if it has been reached, and returns it.
pub fn meet_next_goal(edit colony: Colony) -> Goal? {
  goal = try goals.get(colony.goals_met)
  if not goal.is_met(colony) { return none }
  colony.meet_goal()
  goal
}

pub fn Goal.tally(self, progress: Int) -> Text {
  if @measure == :breathing_height {
    "{meters(progress)} of {meters(@needed)}"
  } else {
    "{progress} of {@needed}"
  }
}
