// The time that the day has reached, and the form that sets it.
import icons { Icon }
import time
import ../board
import ../rules/clock
import ./advancing { may_advance_to }
import ./forms { FormDialog }

pub view NowControl() {
  var is_setting = false

  <div class="present" role="group" aria-label="Now">
    <Icon name={icons.clock}/>
    "Now"
    <strong class="time">{clock.text(board.base.now())}</strong>
    <button class="small" aria-label="Set Now" on.click={@is_setting = true}>"Set"</button>
  </div>
  if @is_setting {
    <NowForm now={board.base.now()} on.close={@is_setting = false}/>
  }
}

view NowForm(now: Int, on.close) {
  var typed: time.TimeOfDay? = clock.to_time(clock.time_of_day(now))
  live minute = @typed.map(it => clock.nearest(now, clock.from_time(it)))

  action save() {
    skip if running

    wanted = @minute else return
    if not await may_advance_to(wanted) { return }
    board.change(day => day.set_now(wanted))
    await on.close()
  }

  <FormDialog
    title="Set Now"
    subject={now}
    problem={board.why_refused(day => day.set_now(@minute else return))}
    on.save={save()}
    on.close={on.close()}
  >
    <label>"The time now" <input required type="time" value={edit @typed}/></label>
  </FormDialog>
}
