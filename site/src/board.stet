// The day that's on the board, and what follows from it.
import storage
import extra/undo
import widgets/toasts
import ./rules/autofill
import ./rules/clashes
import ./rules/day { Day, Refusal }
import ./rules/forecast { forecast, launched_flights }
import ./rules/sample
import ./rules/urgent_needs
import ./rules/wind { Wind }
import ./words

var history = undo.History<Day>.new(max_steps: 100)
var was_wind_last = false

// Undo is forgotten when another tab saves, since it would erase that tab's work.
live saved = storage.slot("day", sample.morning(), on.outside_change: forget_history())

pub live is_sample = @saved.found is none
pub live is_unreadable = @saved.is_unreadable

pub live whole_day = @saved.value
pub live base = @saved.value.base
pub live plan = @saved.value.plan

// `flights` has just those that haven't left, which is what the rules take.
pub live flights = forecast(@base, @plan)
pub live all_flights = launched_flights(@base) + @flights
pub live waiting = autofill.waiting_parcels(@base, @plan)
pub live battery_clashes = clashes.clashes(@base, @plan, @flights)
pub live routine_turn = urgent_needs.routine_turn(@base, @plan)

pub live can_undo = @history.can_undo()
pub live can_redo = @history.can_redo()

// Each change is saved at once, and is one step for Undo. If it's refused, a toast says why.
pub fn change(make_change: fn(edit Day) fails Refusal) {
  var day = copy @saved.value
  @history.change(edit day, make_change) catch refused { return show_refusal(refused) }
  save(day)
}

// Tries a change on a copy of the day, so that a form can say what's wrong before it's saved.
pub fn why_refused(make_change: fn(edit Day) fails Refusal) -> Text? {
  var day = copy @saved.value
  make_change(edit day) catch refused { return words.refusal(@base, refused) }
  none
}

// Shows that reason in a toast, and returns true, so that the dispatcher isn't asked to confirm a
// change that would be refused.
pub fn warn_if_refused(make_change: fn(edit Day) fails Refusal) -> Bool {
  toasts.show(why_refused(make_change) else return false, kind: :warning)
  true
}

pub fn show_refusal(refused: Refusal) { toasts.show(words.refusal(@base, refused), kind: :warning) }

// The slider sends every speed that it passes, so a run of changes to the wind is one step.
pub fn set_wind(wind: Wind) {
  if not @was_wind_last { @history.record(@saved.value) }
  var day = copy @saved.value
  day.base.wind = wind
  save(day)
  @was_wind_last = true
}

pub fn step_back() {
  var day = copy @saved.value
  if @history.undo(edit day) { save(day) }
}

pub fn step_forward() {
  var day = copy @saved.value
  if @history.redo(edit day) { save(day) }
}

fn save(day: Day) {
  @saved.set(day)
  @was_wind_last = false
}

fn forget_history() {
  @history.clear()
  @was_wind_last = false
}
