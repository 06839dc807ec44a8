// What the page says about a cell, a storm and the time.
import ./air { Air }
import ./colony { Colony }
import ./earth { pellets_per_hole }
import ./gardens { workers_fed_by, workers_per_garden }
import ./grid { Cell, Side, heap_cell, level_of, meters, queen_cell }
import ./holdups { holdup_at }
import ./maze { is_open }
import ./planters { has_planter }
import ./weather { Weather, exposure_of, soil_temperature }

pub data Reading { title: Text, facts: List<Text> }

pub fn read_cell(colony: Colony, cell: Cell) -> Reading {
  var reading = read_contents(colony, cell)
  if has_planter(colony.workers, cell) { reading.facts.push("a worker will plant it") }
  if colony.at_risk().get(cell) is some(weakness) {
    reading.facts.push("the storm would take it: {weakness.reason}")
  }

  reading
}

fn read_contents(colony: Colony, cell: Cell) -> Reading {
  earth = colony.works.earth
  if colony.works.plans.get(cell) is some(tile) {
    title = if tile == :sky { "To be taken down" } else { "Planned {tile.name}" }
    return Reading {
      title,
      facts: [holdup_at(colony, cell)?.advice else "The workers will see to it."],
    }
  }

  if cell == heap_cell {
    return Reading {
      title: "Spoil heap",
      facts: [earth.piles[cell].with_noun("spare pellet", "spare pellets"), "can't be built on"],
    }
  }

  match earth.tiles[cell] {
    :sky => Reading { title: "Open air", facts: ["{meters(level_of(cell))} up"] }
    :soil => Reading { title: "Soil", facts: ["digging here yields {pellets_per_hole} pellets"] }
    :wall => Reading { title: "Wall", facts: ["the rings show where its pellets were dug"] }
    :tunnel | :garden => read_hollow(colony, cell)
  }
}

fn read_hollow(colony: Colony, cell: Cell) -> Reading {
  air = colony.air
  degrees = (soil_temperature + air.warmth[cell]).to_fixed(0)
  var facts: List<Text> = [
    "{air.percent_fresh(cell)}% fresh",
    "{degrees} °C",
    read_draft(air, cell),
  ]
  if colony.gardens.crops.get(cell) is some(health) {
    facts.push("feeds {workers_fed_by(health)} of {workers_per_garden} workers")
  }

  if cell == queen_cell { facts.push("can't be built on") }
  Reading { title: name_hollow(colony, cell), facts }
}

fn name_hollow(colony: Colony, cell: Cell) -> Text {
  tiles = colony.works.earth.tiles
  if cell == queen_cell { return "Queen's cell" }
  if colony.gardens.crops.has(cell) { return "Garden" }
  if tiles[cell] == :garden { return "Empty chamber" }
  if Side.all.count(side => is_open(tiles, cell, side)) > 2 { return "Junction" }
  if exposure_of(tiles, cell).faces > 0 { "Chimney" } else { "Tunnel" }
}

fn read_draft(air: Air, cell: Cell) -> Text {
  flows = Side.all.map(side => air.flow(cell, side))
  entering = flows.filter(flow => flow < 0).map(flow => "{-flow}").join(" + ")
  leaving = flows.filter(flow => flow > 0).map(flow => "{flow}").join(" + ")
  if entering.is_empty() { "no draft" } else { "draft {entering} in, {leaving} out" }
}

// What today's storm did, if one has struck.
pub fn read_strike(colony: Colony) -> Text? {
  strike = try colony.last_strike
  if strike.storm.day() != colony.weather.day() { return none }
  if strike.fallen.is_empty() { return "The mound held." }
  "{strike.fallen.size.with_noun("tile", "tiles")} fell in the storm."
}

pub fn read_clock(weather: Weather) -> Text {
  "Day {weather.day()}, {weather.hour().floor().to_int_clamped().zero_pad(2)}:00"
}

expect read_clock(Weather { hours: 47.99 }) == "Day 2, 23:00"
