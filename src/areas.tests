import json
import ./flows { Sample, Tally }
import ./network { Name }

// Zone z0 is the first, and so on. Each has its feeders.
fn network_of(feeders: [List<Int>]) -> Network {
  Network(List.filled_by(feeders.size, at => {
    var fed_by = List<Name>()
    for feeder in feeders[at] { fed_by.push("z{feeder}") }
    Zone { name: "z{at}", fed_by, minimum: 15, lowest: 40, full: 50 }
  }))
}

// Each zone's own flow and then the town's, given the reported ones.
fn own_flows(feeders: [List<Int>], reported: [LitersPerSecond?]) -> List<LitersPerSecond?> {
  network = network_of(feeders)
  var night = Night { minutes: 1, next_minute: 1 }
  for at, flow in reported {
    flow_sum = flow else continue
    night.zones["z{at}"] = Tally { minutes: 1, flow_sum, lowest_pressure: 20 }
  }

  var all = List.filled_by(feeders.size, zone => of_zone(network, zone))
  all.push(of_town(network))
  all.map(area => (try (try area).usage(network.zones, night)).flow)
}

test "a zone's own flow leaves out what it passes on, even to a zone that names it twice" {
  expect own_flows([[], [0, 0], [0], [1]], [10, 6, 1, 2]) == [3, 4, 1, 2, 10]
}

test "a flow that needs an unknown one, or comes out below zero, is unknown" {
  expect own_flows([[], [0], [1]], [10, 6, none]) == [4, none, none, 10]
  expect own_flows([[], [0], [1]], [6, 6, 6.01]) == [0, none, 6.01, 6]
  expect own_flows([[], []], [3, -1]) == [3, none, 2]
  expect own_flows([[], []], [3, each(-3.01, none)]) == [3, none, none]
}

test "zones that share the feeding of another have no flow of their own" {
  expect own_flows([[], [], [0, 1]], [10, 8, 6]) == [none, none, 6, 18]
}

test "nor does a zone on a ring, or the town unless the ring has a source" {
  expect own_flows([[1], [0], [1]], [5, 9, 2]) == [none, none, 2, none]
  expect own_flows([[0], []], [5, 9]) == [none, 9, none]
  expect own_flows([[], [0, 2], [1]], [9, 5, 2]) == [none, none, none, 9]
}

type Place = Int where 0 <= it < 6

test "in a town of trees, the zones' own flows are what each used, and add up to the town's" (
  parents: [Place; 6],
  used: [u16; 6],
) {
  var feeders = List.filled(6, List<Int>())
  own = used.map(units => LitersPerSecond.units(units))
  var metered = copy own
  for zone in reverse 0..6 {
    if parents[zone] >= zone { continue }
    feeders[zone].push(parents[zone])
    metered[parents[zone]] += metered[zone]
  }

  expect own_flows(feeders, metered.map(flow => some(flow))).filter_map(flow => flow)
    == own + [own.sum()]
}

type Minute = Int where 0 <= it < 10
type Gaps = List<Minute> where it.size <= 3

test "a steady zone's own flow is right or unknown, whatever it passes on and its meters miss" (
  own: u8,
  passed_on: [[u8; 2]; 10],
  shared_gaps: Gaps,
  gap: (Place, Minute)?,
  other_gap: (Place, Minute)?,
) {
  var night = Night { minutes: 10 }, sampled = List.filled(3, List<Int>())
  for minute, [one, other] in passed_on {
    var samples = Map<Text, Sample>()
    for zone, liters in [Int(own) + one + other, one, other] {
      is_missed =
        [gap, other_gap].any(each => each is some((at, when)) and (at % 3, when) == (zone, minute))
      if is_missed or shared_gaps.has(minute) { continue }
      samples["z{zone}"] = Sample {
        flow: LitersPerSecond.units(liters * 100),
        pressure: 20,
        age: 0s,
      }

      sampled[zone].push(minute)
    }

    expect night.add(minute, samples)
    night = json.decode_saved<Night>(json.encode(night))
  }

  network = network_of([[], [0], [0]])
  flow = of_zone(network, 0)?.usage(network.zones, night)?.flow
  is_known = sampled[0].size >= 8 and sampled.all(minutes => minutes == sampled[0])

  // Each of the three means is rounded, which can take a flow of 0 below zero, and so to unknown.
  means = ["z0", "z1", "z2"].filter_map(zone => night.flow(zone))
  expect (flow is not none) == (is_known and (own > 0 or means[0] >= means[1] + means[2]))
  if flow is some(known) { expect (known.units - Int(own) * 100).abs() <= 1 }
}
