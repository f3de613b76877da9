// What the page's forms have in common.
import icons { Icon }
import unicode
import widgets/dialog
import ../rules/parcel { Grams }
import ./other_tab { OvertakenAlert, Snapshot }

pub type Kilograms = Decimal(3)
pub type Weight = Kilograms where 0.001 <= it <= 20, "Enter a weight of up to 20 kg."

pub fn to_weight(grams: Grams) -> Weight { Kilograms.units(grams) }

// If one battery or aircraft were entered twice, the board could book it for two flights at once.
pub fn repeated_name(name: Str, others: [Text]) -> Text? {
  same = try others.first_where(other => unicode.name_key(other) == unicode.name_key(name.trim()))
  "There's already one called {same}."
}

// A stray click outside this dialog doesn't close it, so it can't lose what has been typed.
pub view FormDialog<T: Equal + Copy + Owned>(
  title: Str,
  // What saving would replace or rely on. It can't be saved once another tab has changed that.
  subject: T,
  can_remove: Bool = false,
  // Why it can't be removed just now.
  kept_because: Text? = none,
  problem: Text? = none,
  children: view(),
  on.save,
  on.remove,
  on.close,
) {
  var opened_with = Snapshot(subject)
  live is_overtaken = @opened_with.is_overtaken(subject)

  <dialog.AlertDialog aria-label={title} on.close={on.close()}>
    <h2>{title}</h2>
    <form on.submit={on.save()}>
      <div class="fields">children()</div>
      if @is_overtaken {
        <OvertakenAlert/>
      } else if problem is some(text) {
        <p class="alert danger" role="alert">{text}</p>
      }
      if kept_because is some(text) { <p class="footnote">{text}</p> }
      <footer>
        if can_remove {
          <button
            type="button"
            class="ghost aside"
            disabled={@is_overtaken or kept_because is not none}
            on.click={on.remove()}
          >
            "Remove"
          </button>
        }
        <button type="button" on.click={on.close()}>"Cancel"</button>
        <button class="primary" disabled={@is_overtaken or problem is not none}>"Save"</button>
      </footer>
    </form>
  </dialog.AlertDialog>
}

pub view AddButton(children: view(), ...button) {
  <button class="small" ...><Icon name={icons.plus}/>children()</button>
}

// The name at the start of a table's row, which opens that row's form.
pub view RowName(name: Str, on.click) {
  <button class="link row-link" aria-label="Change {name}" on.click={on.click()}>{name}</button>
}
