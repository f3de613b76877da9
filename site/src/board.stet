// The day that's on the board, and what follows from it.
import storage
import extra/undo
import ./rules/autofill
import ./rules/clashes
import ./rules/day { Day }
import ./rules/forecast { forecast }
import ./rules/sample

var history = undo.History<Day>.new(max_steps: 100)

// Undo is forgotten when another tab saves, since it would erase that tab's work.
live saved = storage.slot("day", sample.morning(), on.outside_change: @history.clear())

pub live base = @saved.value.base
pub live plan = @saved.value.plan
pub live flights = forecast(@base, @plan)
pub live waiting = autofill.waiting_parcels(@base, @plan)
pub live battery_clashes = clashes.clashes(@base, @flights)

pub live can_undo = @history.can_undo()
pub live can_redo = @history.can_redo()

// Every edit comes through here, and is one step for Undo.
pub fn change(make_change: fn(edit Day)) {
  var day = copy @saved.value
  @history.change(edit day, make_change)
  @saved.set(day)
}

pub fn step_back() {
  var day = copy @saved.value
  if @history.undo(edit day) { @saved.set(day) }
}

pub fn step_forward() {
  var day = copy @saved.value
  if @history.redo(edit day) { @saved.set(day) }
}
