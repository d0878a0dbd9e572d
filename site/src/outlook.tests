import ../../share/location { CycleSetting, Location }
import ../../share/samples { Gap, Step, day, generated_ledger, sample_locations }

test "what the banner says is so, is so today" (
  stays: [Step],
  breaks: [Step],
  days_in: u8,
  until_cycles_end: Gap,
) {
  ending = CycleSetting { from: day("03-01") + until_cycles_end, cycle: none, set_by: "Olga" }
  var locations = Map<Text, Location>()
  for id, location in sample_locations() { locations[id] = location.with_setting(ending) }
  record = generated_ledger(stays, breaks, true).record
  (ledger, now) = (Ledger { record, locations: Frozen.of(locations) }, day("01-01") + days_in)

  detail = headline(next_break(ledger, now), ledger, now).detail
  if detail.contains("is earned") or detail.contains("been available") {
    expect ledger.balance_on(now).percent() >= 100
  }

  for id, location in locations {
    if detail.contains("Days in {id} don't earn") { expect location.cycle_on(now) is none }
  }
}
