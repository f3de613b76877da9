// The time that the day has reached, and the form that sets it.
import icons { Icon }
import time
import widgets/dialog
import ../board
import ../rules/clock
import ./forms { FormDialog }

pub view NowControl() {
  var is_setting = false

  <div class="present" role="group" aria-label="Now">
    <Icon name={icons.clock}/>
    "Now"
    <strong class="time">{clock.text(board.base.now())}</strong>
    <button class="small" aria-label="Set Now" on.click={@is_setting = true}>"Set"</button>
  </div>
  if @is_setting {
    <NowForm now={board.base.now()} on.close={@is_setting = false}/>
  }
}

view NowForm(now: Int, on.close) {
  var typed: time.TimeOfDay? = clock.to_time(clock.time_of_day(now))
  live minute = @typed.map(it => clock.nearest(now, clock.from_time(it)))

  action save() {
    skip if running

    wanted = @minute else return
    if not await may_advance_to(wanted) { return }
    board.change(day => day.set_now(wanted))
    await on.close()
  }

  <FormDialog
    title="Set Now"
    saved={now}
    problem={board.objection(day => day.set_now(@minute else return))}
    on.save={save()}
    on.close={on.close()}
  >
    <label>"The time now" <input required type="time" value={edit @typed}/></label>
  </FormDialog>
}

// Asks before Now passes ready flights, and asks again if another tab has changed which they are.
// It refuses if another tab has moved Now meanwhile.
pub fn may_advance_to(minute: Int) -> Bool {
  now = board.base.now()
  var agreed = List<Text>()
  loop {
    missed = board.flights
      .filter(it => it.is_ready() and it.launches_at < minute)
      .map(it => "{board.base.parcels[it.pairing.parcel].clinic} at {clock.text(it.launches_at)}")
    if missed.all(it => agreed.has(it)) { return true }
    fate = if missed.size == 1 { "its slot" } else { "their slots" }
    detail = "{missed.join(", ")} would miss {fate}, and be held."
    if not await dialog.confirm(
      "Move Now to {clock.text(minute)}?",
      detail: detail,
      accept: "Go on",
    ) {
      return false
    }

    if board.is_overtaken(now, board.base.now()) { return false }
    agreed = missed
  }
}
