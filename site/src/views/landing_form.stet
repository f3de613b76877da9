// The form that records a flight's landing.
import time
import ../board
import ../rules/battery { Percent }
import ../rules/clock
import ../rules/launches { Landing, Launch }
import ./advancing { may_advance_to }
import ./forms { FormDialog }
import ./other_tab { Snapshot }

var opened: Launch? = none

pub fn open(slot: Int) { @opened = board.base.launch_in(slot) }

pub view LandingDialog() {
  if @opened is some(launched) { <Form launched={launched}/> }
}

// The fields start blank, so that an estimate can't be saved as a real figure by mistake.
view Form(launched: Launch) {
  var typed: time.TimeOfDay? = none
  var charge: Percent? = none
  live minute = @typed.map(it => clock.nearest(board.base.now(), clock.from_time(it)))
  live subject = board.base.launches.filter(it => it.slot == launched.slot)

  fn entered() -> Landing? { Landing { at: try @minute, charge: try @charge } }

  action save() {
    skip if running

    landing = entered() else return
    asked_about = Snapshot(@subject)
    if not await may_advance_to(landing.at) or asked_about.is_overtaken(@subject) { return }
    board.change(day => day.land(launched.slot, landing))
    @opened = none
  }

  <FormDialog
    title="Land {board.base.parcels.get(launched.pairing.parcel)?.clinic else "the flight"}"
    subject={@subject}
    problem={board.why_refused(day => day.land(launched.slot, entered() else return))}
    on.save={save()}
    on.close={@opened = none}
  >
    <label>"Landed at" <input required type="time" value={edit @typed}/></label>
    <label>"Charge left (%)" <input required inputmode="numeric" value={edit @charge}/></label>
    <p class="footnote">
      "It left at {clock.text(launched.launches_at)}, and was due back at {clock.text(launched.due_at)}."
    </p>
  </FormDialog>
}
