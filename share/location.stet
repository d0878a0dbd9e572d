// A place where staff are posted, and how many days there earn a break.
import json { Json }
import ./days { Day, earliest_day }

pub const longest_cycle = 365

// How many days at a location earn one break.
pub type Cycle = Int where 1 <= it <= longest_cycle, "Enter a cycle of 1 to 365 days."

pub type PlaceName = Text
  where not it.is_blank() and it.char_count() <= 60, "Enter a name of up to 60 characters."

pub data Place { name: PlaceName, country: PlaceName }

// A location's cycle from one day on. It's none where days earn nothing, as at a head office.
pub data CycleSetting { from: Day, cycle: Cycle?, set_by: Text }

// The settings are in order of date, and the first one reaches back to the earliest day.
pub data Location { place: Place, settings: List<CycleSetting> }
  where settings.size > 0
    and settings[0].from == earliest_day
    and (every i in 1..settings.size { settings[i - 1].from < settings[i].from })

pub Location is Json  // Everyone who is signed in may see all of it.

// Every location, by id.
pub type Locations = Map<Text, Location>

pub fn Location.new(place: Place, cycle: Cycle?, set_by: Str) -> Location {
  Location { place, settings: [CycleSetting { from: earliest_day, cycle, set_by }] }
}

pub fn Location.cycle_on(self, day: Int) -> Cycle? {
  // A setting holds from its own day until the next one's.
  claim every i, setting in @settings {
    if setting.from <= day and (i + 1 == @settings.size or day < @settings[i + 1].from) {
      result == setting.cycle
    }
  }

  @settings.last_where(setting => setting.from <= day)?.cycle
}

// The setting takes the place of any other that starts on the same day.
pub fn Location.with_setting(self, setting: CycleSetting) -> Location {
  claim never panics
  claim result.place == @place and result.settings.has(setting)
  claim every other in @settings { other.from == setting.from or result.settings.has(other) }
  claim every other in result.settings { other == setting or @settings.has(other) }

  // The days before it keep their cycle, and so do those from the next setting on.
  claim every day: Day {
    result.cycle_on(day)
      == if @is_in_period(setting.from, day) { setting.cycle } else { @cycle_on(day) }
  }

  proof settings_are_in_order(self)
  earlier = @settings.filter(other => other.from < setting.from)
  later = @settings.filter(other => other.from > setting.from)
  prove every i in 1..earlier.size { earlier[i - 1].from < earlier[i].from }
  prove every i in 1..later.size { later[i - 1].from < later[i].from }
  changed = Location { place: @place, settings: earlier + [setting] + later }
  prove changed.settings.has(setting)
  prove every other in @settings { other.from == setting.from or changed.settings.has(other) }
  prove every other in changed.settings { other == setting or @settings.has(other) }
  prove every day: Day {
    changed.cycle_on(day)
      == if @is_in_period(setting.from, day) { setting.cycle } else { @cycle_on(day) }
  } by {
    one_setting_holds(self, day)
    one_setting_holds(changed, day)
  }

  changed
}

// The first setting can be replaced, but never removed.
pub fn Location.without_setting(self, from: Day) -> Location {
  claim never panics
  claim result.place == @place
  claim every other in @settings {
    result.settings.has(other) == (other.from != from or from == earliest_day)
  }

  claim every other in result.settings { @settings.has(other) }

  // Its days go back to the cycle that came before it, and no other day is touched.
  claim every day: Day {
    result.cycle_on(day)
      == @cycle_on(if from > earliest_day and @is_in_period(from, day) { from - 1 } else { day })
  }

  kept = @settings.filter(setting => setting.from != from or setting.from == earliest_day)
  changed = Location { place: @place, settings: kept }
  prove every day: Day {
    changed.cycle_on(day)
      == @cycle_on(if from > earliest_day and @is_in_period(from, day) { from - 1 } else { day })
  } by {
    one_setting_holds(changed, day)
    one_setting_holds(self, day)
    if from > earliest_day { one_setting_holds(self, from - 1) }
  }

  changed
}

// Whether the day is on or after `from`, and before the next setting.
pub spec fn Location.is_in_period(self, from: Int, day: Int) -> Bool {
  from <= day and every setting in @settings { setting.from <= from or day < setting.from }
}

proof fn settings_are_in_order(location: Location) {
  claim every j, later in location.settings {
    every i in 0..j { location.settings[i].from < later.from }
  }
}

proof fn one_setting_holds(location: Location, day: Day) {
  claim any setting in location.settings { location.is_in_period(setting.from, day) }
  claim every setting in location.settings {
    if location.is_in_period(setting.from, day) { location.cycle_on(day) == setting.cycle }
  }
}
