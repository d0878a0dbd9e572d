// Each place in a person's record keeps one color, in every list and drawing.
import ../../share/ledger { Ledger }

const classes: [Literal] = ["place-1", "place-2", "place-3", "place-4", "place-5"]

pub fn place_class(ledger: Ledger, location_id: Str) -> Literal {
  var seen = List<Text>()
  for stay in ledger.record.stays + ledger.record.visits {
    if stay.location_id == location_id { break }
    if not seen.has(stay.location_id) { seen.push(stay.location_id) }
  }

  classes[seen.size % classes.size]
}
