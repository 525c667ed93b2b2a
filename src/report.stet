// The daily report, which sets a night's flows beside those of the nights before it.
import time { Date }
import unicode
import ./flows { Night }
import ./network { LitersPerSecond }

pub const nights_compared = 7

type Percent = Decimal(1)

const headings: List<Text> = [
  "zone", "flow", "night before", "change", "week before", "change", "lowest pressure",
  "minutes read",
]

// `earlier` has the nights before this one, latest first, with none for any that has no record.
pub fn write(date: Date, zones: [Str], night: Night, earlier: [Night?]) -> Text {
  require earlier.size > 0

  var rows: List<List<Text>> = [headings]
  for zone in zones { rows.push(row(zone, night, earlier)) }

  kind = if night.reference { " (reference night)" } else { "" }
  var text = "Night flows for {date}, in liters a second{kind}\n\n" + lay_out(rows)
  unread = zones.filter(zone => night.flow(zone) is none)
  if not unread.is_empty() {
    text += "\nToo few readings to compare: {unread.join(", ")}\n"
  }

  text
}

// The first row has the headings.
pub fn lay_out(rows: [List<Text>]) -> Text {
  alignments = List.filled_by(rows[0].size, at => if at == 0 { unicode.Align.left } else { :right })
  unicode.format_table(rows, alignments)
}

fn row(zone: Str, night: Night, earlier: [Night?]) -> List<Text> {
  // Rule 6: a flow that isn't known is shown as a dash, and so is each change that would need it.
  claim result.size == headings.size
  claim if night.flow(zone) is none { result[1] == "-" and result[3] == "-" and result[5] == "-" }
  claim if earlier[0]?.flow(zone) is none { result[2] == "-" and result[3] == "-" }
  claim if earlier.all(past => past?.flow(zone) is none) { result[4] == "-" and result[5] == "-" }

  flow = night.flow(zone)
  night_before = earlier[0]?.flow(zone)
  week_before = mean(earlier.filter_map(past => past?.flow(zone)))
  tally = night.zones.get(zone)
  [
    zone,
    cell(flow),
    cell(night_before),
    percent_cell(change(night_before, flow)),
    cell(week_before),
    percent_cell(change(week_before, flow)),
    tally.map(found => "{found.lowest_pressure} m") else "-",
    "{tally?.minutes else 0}/{night.minutes}",
  ]
}

pub fn mean(nightly: [LitersPerSecond]) -> LitersPerSecond? {
  if nightly.is_empty() { none } else { nightly.sum().div(nightly.size, :half_even) }
}

pub fn change(earlier: LitersPerSecond?, later: LitersPerSecond?) -> Percent? {
  // Rule 6: a saving is shown only between two known flows, and only if the flow fell.
  claim if result is some(percent) and percent < 0 {
    earlier is some(from) and later is some(to) and to < from
  }

  from = try earlier
  to = try later
  if from <= 0 { return none }
  Percent.from_ratio((to - from).units * 100, from.units, :half_even)
    else panic("flows are bounded")
}

pub fn cell(flow: LitersPerSecond?) -> Text { flow.map(known => "{known}") else "-" }

pub fn percent_cell(percent: Percent?) -> Text {
  known = percent else return "-"
  if known > 0 { "+{known}%" } else { "{known}%" }
}
