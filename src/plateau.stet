// A gauge that's stuck still gives fresh readings. So for as long as one shows the very same
// pressure, this counts what the valves on its supply path may have taken from the street unseen.
import ./network { Level, Meters, Pressure, Zone }

// Rule 4: a valve that reads no further than this above its lowest reading has only wavered.
const waver_tolerance: Meters = 0.1

// What has happened since a gauge first showed its present pressure.
pub type Plateau {
  pub readonly pressure: Pressure,
  // How far the gauge fell to get here. It may show a step before the valve is next read.
  fell_by: Meters,
  // How far the valves have been read to come down, in all. A raise gives nothing back.
  pub readonly come_down: Meters = 0,
  // Each valve's lowest reading since it last rose, so that wavering isn't counted over and over.
  lows: Map<Int, Meters> = Map(),
  // The valves that have been sent a reduction, and not been read since.
  unread: Set<Int> = Set(),
  is_reported: Bool = false,
}

// `earlier` is what the gauge showed before, if anything.
fn Plateau.new(pressure: Pressure, earlier: Pressure?) -> Plateau {
  Plateau { pressure, fell_by: max((earlier else pressure) - pressure, 0) }
}

fn Plateau.note_setting(edit self, valve: Int, setting: Level, earlier: Level?) {
  // At a valve's first read on this plateau, there's no telling whether it fell before the gauge
  // changed or after. So its fall counts, apart from as much as the gauge showed by falling too.
  low = @lows.get(valve) else max((earlier else setting) - @fell_by, setting)
  if setting < low { @come_down += low - setting }
  @lows[valve] = if setting - low > waver_tolerance { setting } else { min(low, setting) }
  @unread.swap_remove(valve)
}

// What the street may really have.
fn Plateau.least_pressure(self, step: Level) -> Meters {
  claim result <= @pressure - @come_down

  @pressure - @come_down - step * @unread.size
}

// A gauge that may be stuck at this pressure.
pub data Suspect { zone: Int, pressure: Pressure }

pub type Plateaus {
  // It's none for a gauge that has shown nothing yet.
  pub readonly by_zone: List<Plateau?>,
  // The gauges that have held back a step, and have yet to be logged.
  suspects: List<Suspect> = [],
}
  // Rule 4: nothing that has been counted is forgotten, unless the gauge changes.
  claim every method { @by_zone.size == (old @by_zone).size }
  claim every method except [note_pressure] { carries_on(self, old self) }

pub spec fn carries_on(later: Plateaus, earlier: Plateaus) -> Bool {
  later.by_zone.size == earlier.by_zone.size and every zone in 0..later.by_zone.size {
    later.by_zone[zone]?.pressure == earlier.by_zone[zone]?.pressure
      and (later.by_zone[zone]?.come_down else 0) >= (earlier.by_zone[zone]?.come_down else 0)
  }
}

pub fn Plateaus.new(count: Int) -> Plateaus { Plateaus { by_zone: List.filled(count, none) } }

pub fn Plateaus.note_pressure(edit self, zone: Int, pressure: Pressure) {
  earlier = @by_zone[zone]?.pressure
  if earlier != pressure { @by_zone[zone] = Plateau(pressure, earlier) }
}

// `fed` has the zones that the valve feeds, and `earlier` is what it read before, if anything.
pub fn Plateaus.note_setting(edit self, fed: [Int], valve: Int, setting: Level, earlier: Level?) {
  for zone in fed {
    if edit @by_zone[zone] is some(plateau) { plateau.note_setting(valve, setting, earlier) }
  }
}

pub fn Plateaus.note_ordered(edit self, fed: [Int], valve: Int) {
  claim every zone in 0..@by_zone.size {
    @by_zone[zone]?.come_down == (old @by_zone)[zone]?.come_down
  }

  for zone in fed {
    if edit @by_zone[zone] is some(plateau) { plateau.unread.add(valve) }
  }
}

// Whether each of these zones could spare a step even if its gauge were stuck. The gauge of any
// that couldn't becomes a suspect.
pub fn Plateaus.allow_step(
  edit self,
  fed: [Int],
  zones: [Zone],
  step: Level,
  margin: Level,
) -> Bool {
  require zones.size == @by_zone.size
  claim if result {
    every zone, each in @by_zone {
      if fed.has(zone) and each is some(plateau) {
        plateau.pressure - plateau.come_down - step >= zones[zone].minimum + margin
      }
    }
  }

  var is_allowed = true
  for zone in fed {
    edit plateau = @by_zone[zone] else continue
    if plateau.least_pressure(step) - step >= zones[zone].minimum + margin { continue }
    is_allowed = false
    if not plateau.is_reported { @suspects.push(Suspect { zone, pressure: plateau.pressure }) }
    plateau.is_reported = true
  }

  is_allowed
}

pub fn Plateaus.take_suspects(edit self) -> List<Suspect> { replace(edit @suspects, []) }
