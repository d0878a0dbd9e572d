// What someone sees before they've reported a stay or a visit.
import ../../src/account

pub view GettingStarted(has_locations: Bool) {
  live me = Server.account.me()

  if not has_locations {
    <p class="alert">
      if @me?.is_officer == true {
        <span>
          "Nobody can report a stay until there's somewhere to stay. "
          <a href="/locations">"Enter the first location"</a>
        </span>
      } else {
        "The benefits officer hasn't entered any locations yet."
      }
    </p>
  }
  <ol class="steps">
    <Step title="Report where you are">
      "Give the day that you arrived. A benefits officer confirms it, and does the same each time you move."
    </Step>
    <Step title="Every day counts">
      "A day on a 42-day cycle earns 1/42 of a break. Days in different places add up, and nothing is rounded away."
    </Step>
    <Step title="Request your break">
      "Choose any dates from the day that it's earned. What's left over counts toward the next one."
    </Step>
  </ol>
}

view Step(title: Str, children: view()) {
  <li class="card"><strong>{title}</strong><p class="muted">children()</p></li>
}
