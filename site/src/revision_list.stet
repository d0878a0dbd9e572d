// Who has changed a location, and how. It keeps the cycles that were since replaced or removed.
import ../../share/days { day_text, earliest_day }
import ../../share/location { Location }
import ../../src/locations
import ./cycle_views { cycle_text }
import ./today

pub view RevisionList(location_id: Text) {
  live revisions = Server.locations.revisions(location_id)

  if @revisions is some(revisions) and not revisions.is_empty() {
    <section class="card stack">
      <h2>"Who changed what"</h2>
      <ul class="list revisions">
        for revision in revisions {
          <li>
            <div>
              <span>{differences(revision.was, revision.now).join(". ")}</span>
              <small>"{revision.officer}, {day_text(today.day_of(revision.made))}"</small>
            </div>
          </li>
        }
      </ul>
    </section>
  }
}

fn differences(was: Location, now: Location) -> List<Text> {
  var found = List<Text>()
  if was.place != now.place {
    found.push(
      "Renamed it: {was.place.name}, {was.place.country} → {now.place.name}, {now.place.country}"
    )
  }

  for setting in now.settings.filter(it => not was.settings.has(it)) {
    from = if setting.from == earliest_day { "the start" } else { day_text(setting.from) }
    before = cycle_text(was.cycle_on(setting.from))
    found.push("Changed the cycle from {from}: {before} → {cycle_text(setting.cycle)}")
  }

  for setting in was.settings.filter(it => now.settings.all(kept => kept.from != it.from)) {
    found.push("Removed the change of {day_text(setting.from)}: {cycle_text(setting.cycle)}")
  }

  found
}
