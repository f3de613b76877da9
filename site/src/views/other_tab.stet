// Keeps what's been left open in one tab from saving over another tab's change.
//
// Whatever waits for the dispatcher has a subject, which is all that saving would replace or rely
// on. It takes a Snapshot of that as it opens, and is overtaken once the two differ.
//
// - A form gives its subject to forms.FormDialog, which does the rest. That can't stop a save that
//   has begun, so one that waits for a question compares again after it, as landing_form.stet does.
// - A question is asked by `confirm`, in place of `dialog.confirm`.
// - Any other dialog keeps its own Snapshot, as pairing.stet does. While it's overtaken, it draws
//   OvertakenAlert and disables each button that saves.
//
// Give a new one a case in other_tab.tests.
import widgets/dialog
import widgets/toasts

const changed = "This has been changed in another tab"
pub const overtaken_advice = "{changed}. Cancel, and open it again."

pub type Snapshot<T: Equal> { subject: T }

pub fn Snapshot.new(take subject: T) -> Snapshot<T> { Snapshot { subject } }

pub fn Snapshot.is_overtaken(self, subject: T) -> Bool { @subject != subject }

pub view OvertakenAlert() {
  <p class="alert danger" role="alert">{overtaken_advice}</p>
}

// It's true only if the dispatcher agrees, and the subject is still what it was when she was asked.
pub fn confirm<T: Equal + Owned>(
  subject: fn() -> T,
  question: Str,
  detail: Str,
  accept: Str,
  is_destructive: Bool = false,
) -> Bool {
  asked_about = Snapshot(subject())
  is_agreed =
    await dialog.confirm(question, detail: detail, accept: accept, is_destructive: is_destructive)
  if not is_agreed { return false }
  if not asked_about.is_overtaken(subject()) { return true }
  toasts.show("{changed}, so nothing was saved.", kind: :warning)
  false
}
