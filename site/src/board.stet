// The day that's on the board, and what follows from it.
import storage
import ./rules/autofill
import ./rules/clashes
import ./rules/forecast { forecast }
import ./rules/sample

live saved = storage.slot("day", sample.morning())

pub live base = @saved.value.base
pub live plan = @saved.value.plan
pub live flights = forecast(@base, @plan)
pub live waiting = autofill.waiting_parcels(@base, @plan)
pub live battery_clashes = clashes.clashes(@base, @flights)
