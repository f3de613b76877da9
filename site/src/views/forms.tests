import test_tabs { BrowserTab }
import ./steps { add_parcel }
import ./tables { open_screen }

with test_tabs

fn both_open(screen: Str, button: Str) -> (BrowserTab, BrowserTab) {
  (first, second) = (open_screen(screen), open_screen(screen))
  for tab in [first, second] { tab.click(button) }

  (first, second)
}

fn expect_nothing_overwritten(tab: BrowserTab, field: Str) {
  saved = tab.stored(:local, "day")
  tab.press_in(field, "enter")
  expect saved is not none and tab.stored(:local, "day") == saved
  expect tab.is_visible("This has been changed in another tab. Cancel, and open it again.")
}

test "no form overwrites what another tab has saved since it was opened" {
  set_time_limit(180s)
  (screen, button, field) = each(
    ("Parcels", "Change Gitwe", "Distance one way (km)"),
    ("Batteries", "Change B5", "Health (% of new)"),
    ("Aircraft", "Change Inuma", "Strongest wind (km/h)"),
    ("Board", "Base settings", "Reserve (%)"),
    ("Board", "Base settings", "Number of slots"),
  )
  (first, second) = both_open(screen, button)
  second.type(field, "30")
  second.click("Save")
  expect_nothing_overwritten(first, field)

  first.click("Cancel")
  first.click(button)
  expect first.value(field) == "30" and first.is_enabled("Save")
}

test "a removed parcel's form can't replace or remove the next parcel, which gets the same id" {
  set_time_limit(120s)
  (first, second) = both_open("Parcels", "Change Gisenyi")
  second.click("Remove")
  add_parcel(second, "Kirinda", 24)
  expect_nothing_overwritten(first, "Clinic")
  expect first.is_disabled("Remove")
}

test "a form can be saved after another tab has changed something else" {
  set_time_limit(120s)
  (first, second) = (open_screen("Batteries"), open_screen("Board"))
  first.click("Change B2")
  first.type("Health (% of new)", "93")
  second.type("Wind speed", "17")
  first.click("Save")
  expect tables.row(first, "B2").starts_with("B2 | 93 |") and first.is_visible("17 km/h")
}
