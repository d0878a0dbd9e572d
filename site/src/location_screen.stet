// One location, and its cycle over time.
import calls
import editing { Draft }
import icons { Icon }
import time
import widgets/dialog
import ../../share/days { Day, date_of, day_text, earliest_day, range_text }
import ../../share/location { Cycle, CycleSetting, Place }
import ../../src/account
import ../../src/locations
import ./cycle_views { CycleBadge, CycleField }
import ./layout { Field, FormButtons, FormDialog, Shell }
import ./revision_list { RevisionList }
import ./today

type Form = rename | change_cycle | correct_cycle(from: Day)

view LocationScreen(id: Text) at "/locations/{id}" in Shell {
  live me = await Server.account.me()
  live location = await Server.locations.one(id)
  live decision = calls.deciding_on(@location.settings)
  var open_form: Form? = none

  fn set_cycle(from: Day, cycle: Cycle?) {
    await Server.locations.set_cycle(id, @decision.seen, from, cycle)
    @open_form = none
  }

  fn change_cycle(date: time.Date, cycle: Cycle?) {
    from = Day.of(date.day_number())
      else fail calls.invalid("Enter a date from 2000 to 2099.", field: "date")
    await set_cycle(from, cycle)
  }

  fn remove(from: Day) {
    question = "Remove the change of {day_text(from)}?"
    if await dialog.confirm(question, detail: warning, accept: "Remove", is_destructive: true) {
      await Server.locations.remove_cycle(id, @decision.seen, from)
    }
  }

  <title>{@location.place.name}</title>
  <header>
    <hgroup><h1>{@location.place.name}</h1><p>{@location.place.country}</p></hgroup>
    if @me.is_officer {
      <button on.click={@open_form = :rename}>"Rename"</button>
      <button class="primary" on.click={@open_form = :change_cycle}>
        <Icon name={icons.calendar_sync}/>"Change the cycle"
      </button>
    }
  </header>
  <section class="card stack">
    <h2>"Its cycle over time"</h2>
    <p class="muted">"Each day earns on the cycle that was in force on that day."</p>
    <ul class="list settings">
      for i, setting in reverse @location.settings key setting.from {
        period = period_text(setting, @location.settings.get(i + 1))
        <li>
          <div><span class="period">{period}</span><small>"Set by {setting.set_by}"</small></div>
          <CycleBadge cycle={setting.cycle}/>
          if @me.is_officer {
            <button
              class="ghost small"
              aria-label="Correct: {period}"
              on.click={@open_form = :correct_cycle(setting.from)}
            >
              "Correct"
            </button>
            <button
              class="ghost small"
              aria-label="Remove: {period}"
              disabled={i == 0}
              on.click={await remove(setting.from)}
            >
              "Remove"
            </button>
          }
        </li>
      }
    </ul>
  </section>
  if @me.is_officer { <RevisionList location_id={id}/> }
  match @open_form {
    some(:rename) => <Rename id={id} place={@location.place} on.close={@open_form = none}/>
    some(:change_cycle) => {
      <FormDialog title="Change the cycle" on.close={@open_form = none}>
        // allow(unchecked-edit): it's sent with the settings that were seen.
        <form on.submit={await change_cycle(form)}>
          <CycleField cycle={@location.cycle_on(today.day)}/>
          <Field label="From" name="date" type="date" value="{date_of(today.day)}" required/>
          <p class="muted">"Earlier days keep their cycle. {warning}"</p>
          <FormButtons submit="Save" on.cancel={@open_form = none}/>
        </form>
      </FormDialog>
    }
    some(:correct_cycle(from)) => {
      <FormDialog title="Correct this cycle" on.close={@open_form = none}>
        // allow(unchecked-edit): it's sent with the settings that were seen.
        <form on.submit={await set_cycle(from, form)}>
          <CycleField cycle={@location.cycle_on(from)}/>
          <p class="muted">
            "This applies to the whole period, including days that have passed. {warning}"
          </p>
          <FormButtons submit="Save" on.cancel={@open_form = none}/>
        </form>
      </FormDialog>
    }
    none => {}
  }
}

const warning = "Everyone's dates are worked out again, and breaks that are already approved stand."

fn period_text(setting: CycleSetting, next: CycleSetting?) -> Text {
  match (setting.from == earliest_day, next) {
    (true, none) => "Always"
    (true, some(later)) => "Until {day_text(later.from - 1)}"
    (false, none) => "From {day_text(setting.from)}"
    (false, some(later)) => range_text(setting.from, later.from - 1)
  }
}

view Rename(id: Text, place: Place, on.close) {
  var draft = Draft.of(place)

  <FormDialog title="Rename this location" on.close={on.close()}>
    <form
      edits={edit @draft}
      key={id}
      on.submit={
        await Server.locations.rename(id, form)
        on.close()
      }
    >
      <Field label="Name" value={edit @draft.name} required/>
      <Field label="Country" value={edit @draft.country} required/>
      <FormButtons submit="Save" on.cancel={on.close()}/>
    </form>
  </FormDialog>
}
