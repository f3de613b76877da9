// The form that adds or changes a parcel.
import time
import widgets/toasts
import ../board
import ../rules/clock
import ../rules/parcel { Kilometers, Parcel, ParcelId }
import ../rules/wind { Compass }
import ./forms { FormDialog, Weight, to_weight }

var is_open = false
var edited: ParcelId? = none

// With no id, the form adds a parcel.
pub fn open(id: ParcelId?) { (@is_open, @edited) = (true, id) }

pub view ParcelDialog() {
  if @is_open {
    <Form saved={if @edited is some(id) { board.base.parcels.get(id) } else { none }}/>
  }
}

view Form(saved: Parcel?) {
  var clinic: Text = saved?.clinic else ""
  var contents: Text = saved?.contents else ""
  var weight: Weight? = saved.map(parcel => to_weight(parcel.weight))
  var distance: Kilometers? = saved?.distance
  var bearing = saved?.bearing else Compass.n
  var packed_at: time.TimeOfDay? =
    (saved?.packed_at).map(it => clock.to_time(clock.time_of_day(it)))
  var is_urgent = saved?.is_urgent else false
  live packing_minute = @packed_at.map(
    it => clock.packing_minute(board.base.now(), clock.from_time(it), saved?.packed_at)
  )

  fn entered() -> Parcel? {
    Parcel {
      clinic: @clinic.trim(),
      contents: @contents.trim(),
      weight: (try @weight).units,
      distance: try @distance,
      bearing: @bearing,
      is_urgent: @is_urgent,
      packed_at: @packing_minute,
    }
  }

  fn save() {
    parcel = entered() else return
    @is_open = false
    board.change(day => day.save_parcel(@edited, parcel))
  }

  fn remove() {
    id = @edited else return
    @is_open = false
    board.change(day => day.remove_parcel(id))
    toasts.show("The parcel is removed. Undo brings it back.")
  }

  <FormDialog
    title={if saved is none { "Add a parcel" } else { "Change the parcel" }}
    subject={saved}
    can_remove={saved is not none}
    kept_because={board.why_refused(day => day.remove_parcel(@edited else return))}
    on.save={save()}
    on.remove={remove()}
    on.close={@is_open = false}
  >
    <label>"Clinic" <input required pattern={`.*\S.*`} value={edit @clinic}/></label>
    <label>"Contents" <input value={edit @contents}/></label>
    <label>"Weight (kg)" <input required inputmode="decimal" value={edit @weight}/></label>
    <label>
      "Distance one way (km)" <input required inputmode="numeric" value={edit @distance}/>
    </label>
    <label>
      "Direction from the base"
      <select value={edit @bearing}>
        for point in Compass.all { <option value={point.name}>{point.label}</option> }
      </select>
    </label>
    <label>"Packed at, if not yet" <input type="time" value={edit @packed_at}/></label>
    <label><input type="checkbox" role="switch" checked={edit @is_urgent}/>"It's urgent"</label>
    if @packing_minute is some(minute) {
      <p class="footnote">
        "It counts as packed from {clock.text(minute)}, and Now is {clock.text(board.base.now())}."
      </p>
    }
  </FormDialog>
}
