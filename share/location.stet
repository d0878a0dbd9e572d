// A place where staff are posted, and how many days there earn a break.
import json { Json }
import ./days { Day, earliest_day }

pub const longest_cycle = 365

// How many days at a location earn one break.
pub type Cycle = Int where 1 <= it <= longest_cycle, "Enter a cycle of 1 to 365 days."

pub type PlaceName = Text
  where not it.is_blank() and it.char_count() <= 60, "Enter a name of up to 60 characters."

pub data Place { name: PlaceName, country: PlaceName }

// A location's cycle from one day on. It's none where days earn nothing, as at a head office.
pub data CycleSetting { from: Day, cycle: Cycle?, set_by: Text }

// The settings are in order of date, and the first one reaches back to the earliest day.
pub data Location { place: Place, settings: List<CycleSetting> }
  where settings.size > 0
    and settings[0].from == earliest_day
    and (every i in 1..settings.size { settings[i - 1].from < settings[i].from })

pub Location is Json  // Everyone who is signed in may see all of it.

// Every location, by id.
pub type Locations = Map<Text, Location>

pub fn Location.new(place: Place, cycle: Cycle?, set_by: Str) -> Location {
  Location { place, settings: [CycleSetting { from: earliest_day, cycle, set_by }] }
}

pub fn Location.cycle_on(self, day: Int) -> Cycle? {
  // A setting holds from its own day until the next one's.
  claim every i, setting in @settings {
    if setting.from <= day and (i + 1 == @settings.size or day < @settings[i + 1].from) {
      result == setting.cycle
    }
  }

  @settings.last_where(setting => setting.from <= day)?.cycle
}

// The setting takes the place of any other that starts on the same day.
pub fn Location.with_setting(self, setting: CycleSetting) -> Location {
  earlier = @settings.filter(other => other.from < setting.from)
  later = @settings.filter(other => other.from > setting.from)
  Location { place: @place, settings: earlier + [setting] + later }
}

// The first setting can be replaced, but never removed.
pub fn Location.without_setting(self, from: Day) -> Location {
  kept = @settings.filter(setting => setting.from != from or setting.from == earliest_day)
  Location { place: @place, settings: kept }
}
