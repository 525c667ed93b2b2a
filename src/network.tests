fn zone_of(name: Name, fed_by: List<Name>) -> Zone {
  Zone { name, fed_by, minimum: 20, lowest: 30, full: 50 }
}

test "a repeated name or an unknown feeder is refused" {
  expect Network([zone_of("a", []), zone_of("a", [])]) fails :repeated_name("a")
  expect Network([zone_of("a", ["b"])]) fails :unknown_feeder("a", "b")
}

type Place = Int where 0 <= it < 6

// The pipes may form forks, rings and repeats, and run against the order of the list.
test "a valve feeds just the zones that its water can reach" (pipes: List<(Place, Place)>) {
  zones = List.filled_by(6, at => {
    var fed_by = List<Name>()
    for (from, to) in pipes {
      if to == at { fed_by.push("z{from}") }
    }

    zone_of("z{at}", fed_by)
  })

  network = Network(zones)

  for valve in 0..6 {
    var is_wet = List.filled_by(6, at => at == valve)
    for _ in 0..6 {
      for (from, to) in pipes {
        if is_wet[from] { is_wet[to] = true }
      }
    }

    expect List.filled_by(6, zone => network.feeds(valve, zone)) == is_wet
  }
}
