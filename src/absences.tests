import ../share/samples { Gap, Post, Step, day, generated_ledger, ledger_of, span, stay }

fn in_juba(
  name: Str,
  breaks: List<Span> = [],
  visits: List<Stay> = [],
  leave: List<Span> = [],
) -> Colleague {
  Colleague { name, record: Record { stays: [stay("Juba", "01-01")], breaks, visits, leave } }
}

// Who is away during Ann's break of 15–21 March, from Juba. Each person's id is their name.
fn away_with_ann(people: [Colleague]) -> List<(Text, Entry)> {
  colleagues = Map.of(people, it => (it.name, it))
  away = also_away("Ann", ledger_of([stay("Juba", "01-01")]), span("03-15", "03-21"), colleagues)
  (away else panic("she can take it")).absences.map(it => (it.name, it.entry))
}

test "the place is the first day's visit, or else its stay" {
  (visit, place) = each(
    (stay("Kabul", "03-10", "03-14"), "Juba"),
    (stay("Kabul", "03-10", "03-15"), "Kabul"),
    (stay("Kabul", "03-16", "03-31"), "Juba"),
  )

  ledger = ledger_of([stay("Juba", "01-01")], visits: [visit])
  expect also_away("Ann", ledger, span("03-15", "03-21"), Map())
    == AlsoAway { location_id: place, absences: [] }
}

test "there's no list with no place, or for a break that's unearned or too long" {
  ledger = ledger_of([stay("Juba", "01-01", "03-14"), stay("Juba", "03-16")])
  rest = each(span("03-15", "03-21"), span("02-01", "02-07"), span("04-01", "05-01"))
  expect also_away("Ann", ledger, rest, Map()) is none
}

test "one shared day is enough, and the person's own entries don't count" {
  (early, late) = (span("03-09", "03-15"), stay("Kabul", "03-21", "03-30"))
  expect away_with_ann([
    in_juba("Ann", visits: [late]),
    in_juba("Bo", breaks: [early, span("03-22", "03-28")]),
    in_juba("Cy", visits: [late], leave: [span("03-08", "03-14")]),
  ]) == [("Bo", :rest(early)), ("Cy", :visit(late))]
}

test "a visitor's leave counts, and a visit to the place itself doesn't" {
  (here, off) = (stay("Juba", "03-01", "03-31"), span("03-16", "03-17"))
  expect away_with_ann([
    Colleague { name: "Bo", record: Record { visits: [here], leave: [off] } },
    in_juba("Cy", visits: [here]),
    Colleague {
      name: "Di",
      record: Record { leave: [off], visits: [stay("Kabul", "03-20", "03-21")] },
    },
  ]) == [("Bo", :leave(off))]
}

test "lines go by first day, then name whatever its case or accents, then last day" {
  (short, long) = (span("03-16", "03-17"), span("03-16", "03-20"))
  (before, visit) = (span("03-10", "03-25"), stay("Kabul", "03-16", "03-18"))
  expect away_with_ann([
    in_juba("Fay", leave: [short]),
    in_juba("Émile", breaks: [long], visits: [visit]),
    in_juba("de Vries", leave: [long]),
    in_juba("Zoe", leave: [before]),
  ])
    == [
      ("Zoe", :leave(before)),
      ("de Vries", :leave(long)),
      ("Émile", :visit(visit)),
      ("Émile", :rest(long)),
      ("Fay", :leave(short)),
    ]
}

// ## A slow model, which goes through the break a day at a time

data Career { stays: List<Step>, breaks: List<Step>, visits: List<Step>, leave: List<Step> }

fn model_away_on(record: Record, on_day: Int, place: Str) -> List<Entry> {
  visits = record.visits.filter(it => it.first <= on_day <= (it.last else on_day))
  stays = record.stays.filter(it => it.first <= on_day <= (it.last else on_day))
  var found = List<Entry>()
  if (visits + stays).first()?.location_id == place {
    for it in record.breaks {
      if it.first <= on_day <= it.last { found.push(:rest(it)) }
    }

    for it in record.leave {
      if it.first <= on_day <= it.last { found.push(:leave(it)) }
    }
  }

  if stays.any(it => it.location_id == place) {
    for it in visits {
      if it.location_id != place { found.push(:visit(it)) }
    }
  }

  found
}

test "the list has just what the model finds" (
  careers: [Career; 4],
  post: Post,
  start: Gap,
  extra: Gap,
) {
  first = day("01-01") + start * 2
  rest = Span { first, last: first + extra % 30 }
  var colleagues = Map<Text, Colleague>(), expected = Set<Absence>()
  for i, it in careers {
    record = generated_ledger(it.stays, it.breaks, true, visits: it.visits, leave: it.leave).record
    colleagues["{i}"] = Colleague { name: "Namesake", record }
    if i == 0 { continue }
    for on_day in rest.first..=rest.last {
      for entry in model_away_on(record, on_day, post.id) {
        expected.add(Absence { person_id: "{i}", name: "Namesake", entry })
      }
    }
  }

  // A year in Kabul has earned the break.
  ledger = ledger_of([
    Stay { location_id: "Kabul", first: day("01-01") - 365, last: day("01-01") - 1 },
    stay(post.id, "01-01"),
  ])
  listed = (also_away("0", ledger, rest, colleagues) else panic("it's earned")).absences
  expect listed.size == expected.size and expected.all(it => listed.has(it))
}
