// The form that records the charge that's been read off a battery.
import ../board
import ../playhead
import ../rules/battery { BatteryId, Percent }
import ../rules/clock
import ./forms { FormDialog }

// The field starts blank, so that an estimate can't be saved as a real figure by mistake.
pub view ReadingForm(id: BatteryId, on.close) {
  var charge: Percent? = none
  live battery = board.base.batteries.get(id)

  fn save() {
    entered = @charge else return
    board.change(day => day.record_reading(id, entered))

    // The playhead follows changes by itself, but the same reading again isn't one.
    playhead.move_to(board.base.now())
    on.close()
  }

  <FormDialog
    title="Enter the charge of {@battery?.name else "the battery"}"
    subject={(@battery, board.base.last_reading(id), board.base.now())}
    problem={board.why_refused(day => day.refuse_if_away(id))}
    on.save={save()}
    on.close={on.close()}
  >
    <label>"Charge now (%)" <input required inputmode="numeric" value={edit @charge}/></label>
    <p class="footnote">"This is its reading at Now, which is {clock.text(board.base.now())}."</p>
  </FormDialog>
}
