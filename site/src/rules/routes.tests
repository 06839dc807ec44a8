import ./blueprint
import ./grid { spot }

fn horseshoe() -> Works { Works { earth: blueprint.build("---\nooo\no.o\no.o\no.o") } }

test "a route goes round by the tunnels, and not through the soil" {
  trip = nearest(horseshoe(), spot(-1, -3), cell => cell == spot(1, -3)) else panic("there's a way")
  steps = [(-1, -2), (-1, -1), (-1, 0), (0, 0), (1, 0), (1, -1), (1, -2), (1, -3)]
  expect trip.route.reversed() == steps.map(((across, level)) => spot(across, level))
}

test "soil can be worked from beside it, but not from further off" {
  expect nearest(horseshoe(), spot(1, -2), cell => cell == spot(1, -4))?.route == [spot(1, -3)]
  expect nearest(horseshoe(), spot(1, -2), cell => cell == spot(1, -5)) is none
}
