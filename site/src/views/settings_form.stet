// The form for the base's reserve, its chargers and its launch slots.
import time
import ../board
import ../rules/aircraft { Watts, launch_energy, watts_per_kilogram }
import ../rules/base { Reserve, Settings, SlotMinutes, Wait }
import ../rules/clock
import ../rules/plan { SlotCount }
import ./forms { FormDialog }

pub view SettingsForm(saved: Settings, on.close) {
  var reserve: Reserve? = saved.reserve
  var cooling_minutes: Wait? = saved.cooling_minutes
  var charger_power: Watts? = saved.charger_power
  var turnaround_minutes: Wait? = saved.turnaround_minutes
  var first_launch: time.TimeOfDay? = clock.to_time(saved.first_launch)
  var slot_minutes: SlotMinutes? = saved.slot_minutes
  var slot_count: SlotCount? = board.plan.slots.size

  fn entered() -> Settings? {
    Settings {
      reserve: try @reserve,
      cooling_minutes: try @cooling_minutes,
      charger_power: try @charger_power,
      turnaround_minutes: try @turnaround_minutes,
      first_launch: clock.from_time(try @first_launch),
      slot_minutes: try @slot_minutes,
    }
  }

  fn save() {
    settings = entered() else return
    count = @slot_count else return
    board.change(day => day.change_settings(settings, count))
    on.close()
  }

  fn problem() -> Text? {
    (settings, count) = (try entered(), try @slot_count)
    board.why_refused(day => day.change_settings(settings, count))
  }

  <FormDialog
    title="Base settings"
    subject={(saved, board.plan.slots.size)}
    problem={problem()}
    on.save={save()}
    on.close={on.close()}
  >
    <label>"Reserve (%)" <input required inputmode="numeric" value={edit @reserve}/></label>
    <label>
      "Cooling (minutes)" <input required inputmode="numeric" value={edit @cooling_minutes}/>
    </label>
    <label>
      "Charger power (W)" <input required inputmode="numeric" value={edit @charger_power}/>
    </label>
    <label>
      "Turnaround (minutes)" <input required inputmode="numeric" value={edit @turnaround_minutes}/>
    </label>
    <label>"First launch" <input required type="time" value={edit @first_launch}/></label>
    <label>
      "Minutes between slots" <input required inputmode="numeric" value={edit @slot_minutes}/>
    </label>
    <label>"Number of slots" <input required inputmode="numeric" value={edit @slot_count}/></label>
    <p class="footnote">
      "A trip's estimate is {launch_energy} Wh to launch and land, the aircraft's own power for both "
      "legs in the wind, and {watts_per_kilogram} W for each kg on the way out."
    </p>
  </FormDialog>
}
