import ./samples { day, sample_locations }

// Its cycle is 56 days, and 35 from 1 March.
fn goma() -> Location {
  copy (sample_locations().get("Goma") else panic("it's a sample"))
}

fn cycles_around_march(location: Location) -> List<Cycle?> {
  ["01-31", "02-01", "02-28", "03-01"].map(it => location.cycle_on(day(it)))
}

test "a new cycle holds from its day until the next setting" {
  changed = goma().with_setting(CycleSetting { from: day("02-01"), cycle: none, set_by: "Omar" })
  expect cycles_around_march(changed) == [56, none, none, 35]
  expect changed.without_setting(day("02-01")) == goma()
}

test "a setting on the same day as another replaces it, even the first" {
  changed = goma().with_setting(CycleSetting { from: earliest_day, cycle: 7, set_by: "Omar" })
  expect cycles_around_march(changed) == [7, 7, 7, 35]
  expect changed.settings.map(it => it.set_by) == ["Omar", "Olga"]
  expect changed.without_setting(earliest_day) == changed
}
