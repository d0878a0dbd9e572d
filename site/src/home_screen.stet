// A person's own page.
import ../../share/days { full_text }
import ../../share/ledger { Ledger }
import ../../src/locations
import ../../src/records
import ./layout { Shell }
import ./outlook { Outlook }
import ./progress_card { ProgressCard }
import ./today

view Home() at "/" in Shell {
  live file = await Server.records.mine()
  live locations = await Server.locations.all()
  live ledger = Ledger { record: @file.record, locations: Frozen.of(@locations) }

  <header>
    <hgroup><h1>"My next rest break"</h1><p>{full_text(today.day)}</p></hgroup>
  </header>
  <Outlook ledger={@ledger}></Outlook>
  <ProgressCard ledger={@ledger}/>
}
