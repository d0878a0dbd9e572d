import test_tabs { css, open_blank_tab }
import server/scenarios { wait }
import /share/change { Change }
import /share/samples { day, span, stay }
import ../helpers/cast { midway, newcomer }
import ../helpers/screen { headline }
import ../helpers/steps { change_cycle, grant }
import ../helpers/users { sign_in_by_form, signed_in }
import ../main { play }

with scenarios, test_tabs

test "the banner has the date, and the fractions that lead to it" {
  play(() => {
    tab = midway().ann.open_tab("/")
    expect headline(tab) == "The next break can start on | Monday 15 Mar 2027 | That's in 14 days."
    expect tab.texts(css(".dial strong")) == ["67%"]
    expect tab.attribute(css(".arc"), "stroke-dasharray") == "67 100"
    expect tab.texts(css(".parts .number")) == ["3/28", "6/28", "15/42", "19/28"]
    expect tab.texts(css(".parts small")) == [
      "Left over from the last break",
      "6 days on a 28-day cycle",
      "15 days on a 42-day cycle",
      "67% of a break",
    ]

    for i, width in ["10.7%", "21.4%", "35.7%"] {
      expect (tab.attribute(css(".meter span:nth-child({i + 1})"), "style") else "").contains(width)
    }
  })
}

test "the countdown moves on overnight, and goes by the reader's own date" {
  play(() => {
    _ = midway()
    tab = open_blank_tab()
    tab.set_time_zone("Pacific/Kiritimati")  // It's already 23:00 there.
    tab.visit("/")
    sign_in_by_form(tab, "ann", "a-password")
    expect headline(tab).ends_with("That's in 14 days.")
    wait(61m)
    expect headline(tab).ends_with("Monday 15 Mar 2027 | That's in 13 days.")
  })
}

test "the banner follows a break from earned to approved to under way" {
  play(() => {
    cast = newcomer()
    grant(cast.ann, :add_stay(stay(cast.juba, "01-01")))
    tab = cast.ann.open_tab("/")
    expect headline(tab).contains("Today | It's been available since 12 Feb 2027.")
    grant(cast.ann, :add_break(span("03-02", "03-08")))
    wait(3s)
    expect headline(tab)
      .ends_with("2–8 Mar 2027 | It starts tomorrow. The one after can start on 2 Apr 2027.")
    grant(cast.ann, :cancel_break(span("03-02", "03-08")))
    grant(cast.ann, :add_break(span("03-01", "03-05")))
    wait(3s)
    expect headline(tab).starts_with("On a rest break until | Friday 5 Mar 2027")
    expect headline(tab).ends_with("The one after can start on 31 Mar 2027.")
  })
}

test "the banner says if the break after an approved one is approved too, or has no date" {
  play(() => {
    cast = midway()
    grant(cast.ann, :add_break(span("03-15", "03-21")))
    ending = Change.correct_stay(stay(cast.juba, "02-14"), stay(cast.juba, "02-14", "03-31"))
    (change, said) = each(
      (Change.add_break(span("05-03", "05-09")), "The one after is approved for 3–9 May 2027."),
      (ending, "The one after has no date yet."),
    )

    grant(cast.ann, change)
    expect headline(cast.ann.open_tab("/")).ends_with("| It starts in 14 days. {said}")
  })
}

test "someone with no break in sight is told why" {
  play(() => {
    cast = newcomer()
    tab = cast.ann.open_tab("/")
    expect headline(tab).ends_with("No date yet | Days start to count once a stay is confirmed.")
    grant(cast.ann, :add_stay(stay(cast.juba, "01-01", "01-21")))
    wait(3s)
    expect headline(tab).contains("No stay is confirmed after 21 Jan 2027.")
    grant(cast.ann, :add_stay(stay(cast.geneva, "02-01")))
    wait(3s)
    expect headline(tab).ends_with("Days in Geneva don't earn rest breaks.")
    expect tab.texts(css(".parts .number")) == ["21/42", "1/2"]
  })
}

test "an approved break that a transfer leaves unearned is pointed out" {
  play(() => {
    cast = midway()
    grant(cast.ann, :add_break(span("03-15", "03-21")))
    grant(cast.ann, :add_stay(stay(cast.geneva, "03-10")))
    expect cast.ann.open_tab("/")
      .has_text(css(".alert"), "15–21 Mar 2027 is no longer fully earned")
  })
}

test "a newcomer is shown how it works, and an officer how to begin" {
  play(() => {
    expect signed_in("admin").open_tab("/").is_visible("Enter the first location")
    tab = newcomer().ann.open_tab("/")
    expect tab.count(css(".steps li")) == 3 and not tab.is_visible("Enter the first location")
    expect not tab.is_visible("Request a break")
  })
}

test "a shortfall is carried forward, and is paid off before the bar fills" {
  play(() => {
    cast = midway()
    was = stay(cast.kabul, "01-01", "02-13")
    grant(cast.ann, :correct_stay(was, stay(cast.kabul, "01-11", "02-13")))
    tab = cast.ann.open_tab("/")
    expect tab.texts(css(".parts .number")) == ["−1/4", "6/28", "15/42", "9/28"]
    expect tab.is_visible("Owed from the last break") and headline(tab).contains("30 Mar 2027")
    for i, width in [" 0%", " 0%", " 32.1%"] {
      expect (tab.attribute(css(".meter span:nth-child({i + 1})"), "style") else "").contains(width)
    }
  })
}

test "a break that will only be earned later isn't said to be earned" {
  play(() => {
    cast = newcomer()
    grant(cast.ann, :add_stay(stay(cast.kabul, "03-01")))
    grant(cast.ann, :add_break(span("04-26", "05-02")))
    expect headline(cast.ann.open_tab("/")).ends_with("The one after can start on 3 May 2027.")
  })
}

test "a location that will stop earning isn't said to have stopped" {
  play(() => {
    cast = midway()
    change_cycle(cast.juba, "03-10", none)
    expect headline(cast.ann.open_tab("/"))
      .ends_with("Days in Juba won't earn rest breaks from 10 Mar 2027.")
  })
}
