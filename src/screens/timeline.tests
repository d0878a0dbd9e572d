import test_tabs { BrowserTab, css }
import server/scenarios
import /share/samples { span, stay }
import ../helpers/cast { midway }
import ../helpers/steps { grant }
import ../helpers/users { signed_in }
import ../main { play }

with scenarios, test_tabs

// The left edge and the width of the bar that has this label. A day is 0.5% of the strip.
fn place_of(tab: BrowserTab, label: Str) -> List<Text> {
  style = tab.attribute(css(".bar[aria-label='{label}']"), "style") else ""
  style.split(';').list().filter_map(rule => rule.cut(':').1.map(value => Text(value.trim())))
}

test "the timeline puts each stay and break at its dates" {
  play(() => {
    tab = midway().ann.open_tab("/")  // It begins on 31 December, 60 days ago.
    expect place_of(tab, "Kabul, 1 Jan – 13 Feb 2027") == ["0.5%", "22%"]
    expect place_of(tab, "Juba, 14 Feb 2027 onward") == ["22.5%", "77.5%"]
    expect place_of(tab, "Approved break, 1–7 Feb 2027") == ["16%", "3.5%"]
    expect place_of(tab, "Possible break, 15–21 Mar 2027") == ["37%", "3.5%"]
    expect place_of(tab, "Possible break, 3–9 May 2027") == ["61.5%", "3.5%"]
    expect tab.count(css(".bar.expected")) == 3
    expect (tab.attribute(css(".today"), "style") else "").contains("30%")
    expect tab.texts(css(".months small")) == ["Jan", "Feb", "Mar", "Apr", "May", "Jun", "Jul"]
  })
}

test "visits and leave have bars of their own, and the stay beneath is drawn whole" {
  play(() => {
    cast = midway()
    expect cast.ann.open_tab("/").count(css(".legend i")) == 2
    grant(cast.ann, :add_visit(stay(cast.geneva, "03-22", "03-24")))
    grant(cast.ann, :add_leave(span("02-20", "02-24")))
    tab = cast.ann.open_tab("/")
    expect place_of(tab, "Juba, 14 Feb 2027 onward") == ["22.5%", "77.5%"]
    expect place_of(tab, "Visit to Geneva, 22–24 Mar 2027") == ["40.5%", "1.5%"]
    expect place_of(tab, "Leave, 20–24 Feb 2027") == ["25.5%", "2.5%"]
    expect ["stay", "visit", "on-leave", "approved"].map(kind => tab.count(css(".bar.{kind}")))
      == [2, 1, 1, 1]
    expect tab.texts(css(".legend span"))[..2] == ["Visit, below the stays", "Leave"]
  })
}

fn tab_reaches(tab: BrowserTab, selector: Str) -> Bool {
  for _ in 0..50 {
    tab.press("tab")
    if tab.is_focused(css(selector)) { return true }
  }

  false
}

test "the keyboard can get at a possible break's dates" {
  play(() => {
    tab = midway().ann.open_tab("/")
    expect tab_reaches(tab, ".bar[aria-label='Possible break, 3–9 May 2027']")
    scenarios.wait(1s)
    expect tab.texts(css("[role=tooltip]")) == ["Possible break, 3–9 May 2027"]
  })
}

test "whatever has a tooltip can take the focus" {
  play(() => {
    cast = midway()
    plan = cast.ann.open_tab("/plan")
    plan.type("Moving to", "Kabul, Afghanistan")
    for tab in [
      cast.ann.open_tab("/"),
      plan,
      signed_in("admin").open_tab("/roster/{cast.ann_id}"),
    ] {
      expect tab.count(css("[data-tip]")) > 0
      expect tab.count(css("[data-tip]:not(a, button, [tabindex='0'])")) == 0
    }
  })
}
