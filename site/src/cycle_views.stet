// How a location's cycle is shown and entered.
import ../../share/days { days_text }
import ../../share/location { Cycle }
import ./layout { Field }

pub fn cycle_text(cycle: Cycle?) -> Text {
  cycle.map(days => "Every {days_text(days)}") else "No rest breaks"
}

pub view CycleBadge(cycle: Cycle?) {
  <span class="cycle badge" class.primary={cycle is not none}>{cycle_text(cycle)}</span>
}

pub view CycleField(cycle: Cycle? = none) {
  <Field
    label="Days that earn a break"
    name="cycle"
    value={cycle.map(days => "{days}") else ""}
    inputmode="numeric"
    hint="Six weeks is 42. Leave it blank if days here earn nothing."
  />
}
