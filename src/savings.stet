// How much water the trimming has saved, which is found by comparing ordinary nights with reference
// nights.
import time { Date }
import ./areas { Area, Usage }
import ./flows { Night }
import ./network { Network, Zone }
import ./report

pub const max_dates = 366

// How many days before a night its reference may be.
pub const max_reference_age = 28

type CubicMeters = Decimal(2)

const headings: List<Text> = [
  "zone", "nights", "untrimmed", "trimmed", "change", "cubic meters saved",
]

// What one night is to one row.
type Measured = unknown | ordinary(Usage) | reference(Usage)

data Comparison { untrimmed: Usage, trimmed: Usage }

// `nights` runs from `max_reference_age` days before `from`, with none for any that has no record.
pub fn write(from: Date, until: Date, network: Network, nights: [Night?]) -> Text {
  require nights.size == max_reference_age + time.days_between(from, until) + 1

  var rows: List<List<Text>> = [headings]
  for at, zone in network.zones {
    area = areas.of_zone(network, at)
    rows.push(row(zone.name, nights.map(night => measure(area, network.zones, night))))
  }

  town = areas.of_town(network)
  rows.push(row("whole town", nights.map(night => measure(town, network.zones, night))))
  "Water saved from {from} to {until}, with flows in liters a second\n\n" + report.lay_out(rows)
}

fn measure(area: Area?, zones: [Zone], record: Night?) -> Measured {
  // Rule 10: a night counts only with a known flow, and is a reference just if its record says so.
  claim if area is some(known)
      and record is some(night)
      and known.usage(zones, night) is some(usage) {
    result == if night.reference { Measured.reference(usage) } else { Measured.ordinary(usage) }
  } else {
    result is :unknown
  }

  night = record else return :unknown
  usage = area?.usage(zones, night) else return :unknown
  if night.reference { :reference(usage) } else { :ordinary(usage) }
}

fn row(name: Str, nights: [Measured]) -> List<Text> {
  var compared = List<Comparison>()
  for at in max_reference_age..nights.size { compared.push(compare(nights, at) else continue) }

  untrimmed = report.mean(compared.map(night => night.untrimmed.flow))
  trimmed = report.mean(compared.map(night => night.trimmed.flow))
  [
    name,
    "{compared.size}/{nights.size - max_reference_age}",
    report.cell(untrimmed),
    report.cell(trimmed),
    report.percent_cell(report.change(untrimmed, trimmed)),
    if compared.is_empty() { "-" } else { "{total_saved(compared)}" },
  ]
}

fn compare(nights: [Measured], at: Int) -> Comparison? {
  require max_reference_age <= at < nights.size

  // Rule 10: an ordinary night with a known flow is compared with the latest such reference of the
  // 28 days before, and no other night is compared.
  claim (result is not none)
    == (nights[at] is :ordinary(_)
      and any earlier in at - 28..at { nights[earlier] is :reference(_) })
  claim if result is some(found) {
    nights[at] == :ordinary(found.trimmed) and any earlier in at - 28..at {
      nights[earlier] == :reference(found.untrimmed)
        and every between in earlier + 1..at { nights[between] is not :reference(_) }
    }
  }

  :ordinary(trimmed) = nights[at] else return none
  for earlier in reverse at - max_reference_age..at {
    if nights[earlier] is :reference(untrimmed) { return Comparison { untrimmed, trimmed } }
  }

  none
}

fn total_saved(compared: [Comparison]) -> CubicMeters {
  // It's within half of its last place of the exact sum, in which a loss counts against the rest.
  claim (result.units * 1000 - compared.sum(night => centiliters_saved(night))).abs() <= 500

  flow_minutes = compared.sum(night => {
    (night.untrimmed.flow.units - night.trimmed.flow.units) * night.trimmed.minutes
  })

  // A liter a second is 60 liters a minute, and a cubic meter is 1,000.
  CubicMeters.units(flow_minutes.mul_div(60, 1000, :half_even) else panic("that makes it smaller"))
}

spec fn centiliters_saved(night: Comparison) -> Int {
  (night.untrimmed.flow.units - night.trimmed.flow.units) * night.trimmed.minutes * 60
}
