// A gauge that's stuck still gives fresh readings. So for as long as one shows the very same
// pressure, this counts what the valves on its supply path may have taken from the street unseen.
import ./network { Level, Meters, Pressure, tolerance }

pub type Plateau {
  pub readonly pressure: Pressure,
  // How far the gauge fell to get here. It may show a step before the valve is next read.
  fell_by: Meters,
  // How far the valves have been read to come down, in all. A raise gives nothing back.
  pub readonly come_down: Meters = 0,
  // Each valve's lowest reading since it last rose, so that wavering isn't counted over and over.
  lows: Map<Int, Meters> = Map(),
  // The valves that have been sent a reduction, and not been read since.
  pub readonly unread: Set<Int> = Set(),
  pub is_reported: Bool = false,
}
  claim @come_down >= 0
  // Rule 15: nothing that has been counted is forgotten.
  claim every method { @pressure == old @pressure and @come_down >= old @come_down }

// `earlier` is what the gauge showed before, if anything.
pub fn Plateau.new(pressure: Pressure, earlier: Pressure?) -> Plateau {
  Plateau { pressure, fell_by: max((earlier else pressure) - pressure, 0) }
}

// `earlier` is what the valve read before, if it has been read.
pub fn Plateau.note_setting(edit self, valve: Int, setting: Level, earlier: Level?) {
  low = @lows.get(valve) else max((earlier else setting) - @fell_by, setting)
  if setting < low { @come_down += low - setting }
  @lows[valve] = if setting - low > tolerance { setting } else { min(low, setting) }
  @unread.swap_remove(valve)
}

pub fn Plateau.note_ordered(edit self, valve: Int) { @unread.add(valve) }

// What the street may really have.
pub fn Plateau.least_pressure(self, step: Level) -> Meters {
  @pressure - @come_down - step * @unread.size
}
