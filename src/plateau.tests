// How far one valve is counted to have come down, if it's read at each of these in turn.
fn counted(settings: [Level], gauge_was: Pressure? = none, valve_was: Level? = none) -> Meters {
  var plateau = Plateau(28, gauge_was), earlier = valve_was
  for setting in settings {
    plateau.note_setting(0, setting, earlier)
    earlier = setting
  }

  plateau.come_down
}

test "every fall counts, however small, and a raise gives nothing back" {
  expect counted([50, 49.99, 49.98, 47]) == 3
  expect counted([50, 48, 50, 50]) == 2
  expect counted([50, 48, 50, 49]) == 3
}

test "a valve that wavers within 0.1 m is counted once" {
  expect counted([45.05, 44.95, 45.05, 44.95, 45, 44.95]) == 0.1
  expect counted([45.06, 44.95, 45.06, 44.95]) == 0.22
}

test "a fall that the gauge showed before the valve was read isn't counted again" {
  expect counted([49.5], gauge_was: 28.5, valve_was: 50) == 0
  expect counted([47], gauge_was: 28.5, valve_was: 50) == 2.5
  expect counted([49.5], gauge_was: each(none, 27), valve_was: 50) == 0.5
  expect counted([50, 49.5], gauge_was: 28.5, valve_was: 50) == 0.5
}

type Valve = Int where 0 <= it < 3
type Centimeters = Int where -30 <= it <= 30

test "a street never has less than it's taken to, however the valves move" (
  moves: List<(Valve, Centimeters)>,
) {
  var plateau = Plateau(28, none), settings = List<Level>.filled(3, 5000)
  for (valve, change) in moves {
    earlier = settings[valve]
    settings[valve] += Meters.units(change)
    plateau.note_setting(valve, settings[valve], earlier)
    expect plateau.least_pressure(0.5) <= settings.sum(setting => setting - 5000) + 28
  }
}
