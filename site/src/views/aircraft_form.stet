// The form that adds or changes an aircraft.
import widgets/toasts
import ../board
import ../rules/aircraft { Aircraft, AircraftId, Watts }
import ../rules/wind { Airspeed, WindSpeed }
import ./forms { FormDialog, Weight, repeated_name, to_weight }

// With no id, the form adds an aircraft.
pub view AircraftForm(id: AircraftId?, saved: Aircraft?, on.close) {
  var name: Text = saved?.name else ""
  var max_load: Weight? = saved.map(it => to_weight(it.max_load))
  var airspeed: Airspeed? = saved?.airspeed
  var cruise_power: Watts? = saved?.cruise_power
  var max_wind: WindSpeed? = saved?.max_wind
  var is_in_service = saved?.is_in_service else true
  live other_names = board.base.aircraft.filter((other, _) => other != id).map((_, it) => it.name)

  fn entered() -> Aircraft? {
    Aircraft {
      name: @name.trim(),
      max_load: (try @max_load).units,
      airspeed: try @airspeed,
      cruise_power: try @cruise_power,
      max_wind: try @max_wind,
      is_in_service: @is_in_service,
    }
  }

  fn save() {
    airframe = entered() else return
    board.change(day => day.save_aircraft(id, airframe))
    on.close()
  }

  fn remove() {
    board.change(day => day.remove_aircraft(id else return))
    toasts.show("The aircraft is removed, and its slots are emptied. Undo brings them back.")
    on.close()
  }

  <FormDialog
    title={if saved is none { "Add an aircraft" } else { "Change the aircraft" }}
    subject={saved}
    can_remove={saved is not none}
    kept_because={board.why_refused(day => day.remove_aircraft(id else return))}
    problem={repeated_name(@name, @other_names)}
    on.save={save()}
    on.remove={remove()}
    on.close={on.close()}
  >
    <label>"Name" <input required pattern={`.*\S.*`} value={edit @name}/></label>
    <label>
      "Heaviest parcel (kg)" <input required inputmode="decimal" value={edit @max_load}/>
    </label>
    <label>"Airspeed (km/h)" <input required inputmode="numeric" value={edit @airspeed}/></label>
    <label>
      "Power when empty (W)" <input required inputmode="numeric" value={edit @cruise_power}/>
    </label>
    <label>
      "Strongest wind (km/h)" <input required inputmode="numeric" value={edit @max_wind}/>
    </label>
    <label>
      <input type="checkbox" role="switch" checked={edit @is_in_service}/>"It's in service"
    </label>
  </FormDialog>
}
