// The form that adds a battery, or records its condition.
import widgets/toasts
import ../board
import ../rules/battery { Battery, BatteryId, Health, Percent, RatedEnergy }
import ./forms { FormDialog, repeated_name }

// With no id, the form adds a battery.
pub view BatteryForm(id: BatteryId?, saved: Battery?, on.close) {
  var name: Text = saved?.name else ""
  var rated: RatedEnergy? = saved?.rated
  var health: Health? = saved?.health
  var opening_charge: Percent? = saved?.opening_charge else 100
  var is_in_service = saved?.is_in_service else true
  live other_names = board.base.batteries.filter((other, _) => other != id).map((_, it) => it.name)

  fn entered() -> Battery? {
    Battery {
      name: @name.trim(),
      rated: try @rated,
      health: try @health,
      opening_charge: try @opening_charge,
      is_in_service: @is_in_service,
    }
  }

  fn save() {
    battery = entered() else return
    board.change(day => day.save_battery(id, battery))
    on.close()
  }

  fn remove() {
    board.change(day => day.remove_battery(id else return))
    toasts.show("The battery is removed, and its slots are emptied. Undo brings them back.")
    on.close()
  }

  <FormDialog
    title={if saved is none { "Add a battery" } else { "Change the battery" }}
    subject={saved}
    can_remove={saved is not none}
    kept_because={board.why_refused(day => day.remove_battery(id else return))}
    problem={repeated_name(@name, @other_names)}
    on.save={save()}
    on.remove={remove()}
    on.close={on.close()}
  >
    <label>"Name" <input required pattern={`.*\S.*`} value={edit @name}/></label>
    <label>"Energy when new (Wh)" <input required inputmode="numeric" value={edit @rated}/></label>
    <label>"Health (% of new)" <input required inputmode="numeric" value={edit @health}/></label>
    <label>
      "Charge at first launch (%)"
      <input required inputmode="numeric" value={edit @opening_charge}/>
    </label>
    <label>
      <input type="checkbox" role="switch" checked={edit @is_in_service}/>"It's in service"
    </label>
  </FormDialog>
}
