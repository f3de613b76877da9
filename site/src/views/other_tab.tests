// What happens to a form, a dialog, a question or a drag that's left open while another tab works.
// A new one gets a case in `Pending`, or a row in the test of every form.
import json
import test_tabs { BrowserTab, css, open_tab, role }
import ../rules/examples { pair, routine, urgent }
import ../rules/launches { Landing }
import ./days { day_with, kaduha_and_gitwe, open_day, to }
import ./steps {
  add_parcel, choose, chosen, enter_landing, enter_reading, land, now, open_reading, pick, read_b1,
  set_now, verdicts,
}
import ./tables { open_screen, row }

with test_tabs

const changed_elsewhere = "This has been changed in another tab. Cancel, and open it again."

type Pending =
  | empty_slot
  | filled_slot
  | emptying
  | now_question
  | launch_question
  | landing_question
  | next_day
  | sample
  | lifted_flight

// Gitwe has left at 07:00, Nemba and Ruli are ready at 07:30 and 08:00, and Kaduha is waiting.
fn open_morning(is_back: Bool) -> BrowserTab {
  parcels = [
    to("Gitwe", routine(10)),
    to("Nemba", routine(10)),
    to("Ruli", routine(10)),
    to("Kaduha", urgent(10)),
  ]

  flights = [(0, pair(1, 1, 1)), (2, pair(2, 2, 2)), (4, pair(3, 2, 3))]
  var day = day_with(parcels, flights, healths: [100, 100, 100, 100])
  day.launch(0, pair(1, 1, 1))
  if is_back { day.land(0, Landing { at: 7 * 60 + 12, charge: 87 }) }
  open_day(day)
}

fn begin(tab: BrowserTab, pending: Pending) {
  match pending {
    :empty_slot => tab.click("Fill the 09:00 slot")
    :filled_slot | :emptying => tab.click(css(".slot:nth-child(3) .flight"))
    :now_question => set_now(tab, "07:40")
    :launch_question => tab.click("Launch Ruli")
    :landing_question => land(tab, "Gitwe", "07:40", "80")
    :next_day => pick(tab, "Start the next day…")
    :sample => pick(tab, "Load the sample morning…")
    :lifted_flight => {
      tab.press_in("Move Nemba", "space")
      tab.press("right")
    }
  }
}

// Changes what finishing would replace.
fn interfere(tab: BrowserTab, pending: Pending) {
  match pending {
    :empty_slot | :next_day | :sample => tab.click("Fill empty slots")
    :filled_slot | :emptying => {
      tab.click(css(".slot:nth-child(3) .flight"))
      choose(tab, "batteries", 4)
      tab.click("Save")
    }
    :now_question | :launch_question | :landing_question => set_now(tab, "07:20")
    :lifted_flight => {
      tab.press_in("Move Nemba", "space")
      tab.press("left")
      tab.press("space")
    }
  }
}

fn finish(tab: BrowserTab, pending: Pending) {
  if pending == :filled_slot { choose(tab, "fleet", 1) }
  button = match pending {
    :empty_slot | :filled_slot => "Save"
    :emptying => "Empty the slot"
    :now_question | :launch_question | :landing_question => "Go on"
    :next_day => "Start"
    :sample => "Replace"
    :lifted_flight => return tab.press("space")
  }

  if tab.is_enabled(button) { tab.click(button) }
}

test "what was left open is saved, unless another tab has changed what it would replace" {
  set_time_limit(180s)
  pending = Pending.all[each(0..Pending.all.size)]
  first = open_morning(pending != :landing_question)
  begin(first, pending)
  is_overtaken = each(false, true)
  if is_overtaken { interfere(open_tab("/"), pending) }
  saved = first.stored(:local, "day")
  finish(first, pending)
  expect (first.stored(:local, "day") == saved) == is_overtaken

  // A lifted flight that's moved by another tab is just let go.
  expect first.has_text(css("body"), "changed in another tab")
    == (is_overtaken and pending != :lifted_flight)
}

// The forms.

fn both_open(screen: Str, button: Str) -> (BrowserTab, BrowserTab) {
  (first, second) = (open_screen(screen), open_screen(screen))
  for tab in [first, second] { tab.click(button) }

  (first, second)
}

fn expect_nothing_overwritten(tab: BrowserTab, field: Str) {
  saved = tab.stored(:local, "day")
  tab.press_in(field, "enter")
  expect saved is not none and tab.stored(:local, "day") == saved
  expect tab.is_visible(changed_elsewhere)
}

test "no form overwrites what another tab has saved since it was opened" {
  set_time_limit(180s)
  (screen, button, field) = each(
    ("Parcels", "Change Gitwe", "Distance one way (km)"),
    ("Batteries", "Change B5", "Health (% of new)"),
    ("Aircraft", "Change Inuma", "Strongest wind (km/h)"),
    ("Board", "Base settings", "Reserve (%)"),
    ("Board", "Base settings", "Number of slots"),
  )
  (first, second) = both_open(screen, button)
  second.type(field, "30")
  second.click("Save")
  expect_nothing_overwritten(first, field)

  first.click("Cancel")
  first.click(button)
  expect first.value(field) == "30" and first.is_enabled("Save")
}

test "a removed parcel's form can't replace or remove the next parcel, which gets the same id" {
  set_time_limit(120s)
  (first, second) = both_open("Parcels", "Change Gisenyi")
  second.click("Remove")
  add_parcel(second, "Kirinda", 24)
  expect_nothing_overwritten(first, "Clinic")
  expect first.is_disabled("Remove")
}

test "a form can be saved after another tab has changed something else" {
  set_time_limit(120s)
  (first, second) = (open_screen("Batteries"), open_screen("Board"))
  first.click("Change B2")
  first.type("Health (% of new)", "93")
  second.type("Wind speed", "17")
  first.click("Save")
  expect row(first, "B2").starts_with("B2 | 93 |") and first.is_visible("17 km/h")
}

test "a form that was left open can't put back in service a battery that another tab took out" {
  set_time_limit(120s)
  (first, second) = (open_screen("Batteries"), open_screen("Batteries"))
  for tab in [first, second] { tab.click("Change B5") }
  second.click("It's in service")
  second.click("Save")
  first.type("Health (% of new)", "61")
  first.press("enter")
  expect row(second, "B5").ends_with("Out of service")
}

test "a landing can't be saved over one that another tab has recorded" {
  set_time_limit(120s)
  first = open_day(day_with(kaduha_and_gitwe, [(0, pair(1, 1, 1)), (8, pair(2, 2, 1))]))
  first.click("Launch Kaduha")
  first.click("Land Kaduha")
  land(open_tab("/"), "Kaduha", "08:10", "35")
  enter_landing(first, "07:55", "55")
  expect first.is_visible(changed_elsewhere)
  expect first.texts(css(".recharged")) == ["full again 09:09"]
}

test "a reading isn't saved once another tab has entered one, moved Now or removed the battery" {
  set_time_limit(120s)
  first = open_day(day_with([], []))
  second = open_tab("/")
  open_reading(first)
  match each(0..3) {
    0 => read_b1(second, "30")
    1 => set_now(second, "08:00")
    else => {
      second.click(role(:tab, "Batteries"))
      second.click("Change B1")
      second.click("Remove")
    }
  }

  saved = first.stored(:local, "day")
  enter_reading(first, "100")
  expect first.stored(:local, "day") == saved
  expect first.is_visible(changed_elsewhere)
}

// A slot's dialog.

test "a slot's dialog can't move a parcel that another tab has placed since it opened" {
  set_time_limit(120s)
  parcels = [to("Kaduha", urgent(50)), to("Gitwe", routine(10))]
  first = open_day(day_with(parcels, [], healths: [100, 100]))
  first.click("Fill the 09:00 slot")
  expect chosen(first)[0] == "Kaduha"
  open_tab("/").click("Fill empty slots")
  expect first.is_visible(changed_elsewhere) and first.is_disabled("Save")
  expect first.count(css("dialog .outcome")) == 0
  first.click("Cancel")
  expect steps.launches(first)[0] == "Kaduha A1 B1 arrives 07:30"
}

test "a slot's dialog can't put back the battery that another tab has changed" {
  set_time_limit(120s)
  first = open_day(day_with([to("Kaduha", urgent(50))], [(0, pair(1, 1, 1))], healths: [100, 100]))
  second = open_tab("/")
  for tab in [first, second] { tab.click(css(".flight")) }
  choose(second, "batteries", 2)
  second.click("Save")
  choose(first, "fleet", 2)
  expect first.is_visible(changed_elsewhere) and first.is_disabled("Save")
  first.click("Cancel")
  expect steps.launches(first)[0] == "Kaduha A1 B2 arrives 07:30"
  first.click(css(".flight"))
  choose(first, "fleet", 2)
  first.click("Save")
  expect steps.launches(second)[0] == "Kaduha A2 B2 arrives 07:30"
}

test "a slot's dialog is refused once its parcel has left or its time has changed, and not for less" {
  set_time_limit(120s)
  var day = day_with([to("Kaduha", urgent(50)), to("Gitwe", routine(10))], [], healths: [100, 100])
  tab = open_day(day)
  tab.click("Fill the 09:00 slot")
  change = each("launch", "times", "other parcel")
  match change {
    "launch" => {
      day.fill_slot(0, pair(1, 1, 1))
      day.launch(0, pair(1, 1, 1))
    }
    "times" => day.base.settings.slot_minutes = 30
    else => day.fill_slot(0, pair(2, 2, 2))
  }

  tab.store(:local, "day", json.encode(day))
  expect tab.is_enabled("Save") == (change == "other parcel")
  expect tab.is_visible(changed_elsewhere) == (change != "other parcel")
}

test "a slot's dialog can't save a battery that another tab has removed" {
  set_time_limit(120s)
  (first, second) = (open_tab("/"), open_tab("/"))
  first.click("Fill the 08:00 slot")
  expect first.is_visible("Save")
  second.click(role(:tab, "Batteries"))
  second.click("Change B2")
  second.click("Remove")
  expect not first.is_visible("Save") and first.is_visible("Close")
}

test "a slot's dialog can't be saved once another tab has moved Now past it" {
  set_time_limit(120s)
  first = open_day(day_with([to("Kaduha", urgent(50))], []))
  first.click("Fill the 07:15 slot")
  set_now(open_tab("/"), "07:20")
  expect not first.is_visible("Save") and first.has_text(css("dialog"), "The 07:15 slot is past")
}

// The questions.

test "the question about Now is asked again if another tab has put a flight in the way" {
  set_time_limit(120s)
  parcels = [to("Gitwe", routine(10)), to("Nemba", routine(10))]
  first = open_day(day_with(parcels, [(0, pair(1, 1, 1))], healths: [100, 100]))
  second = open_tab("/")
  set_now(first, "08:00")
  second.click("Fill empty slots")
  first.click("Go on")
  expect first.is_visible("Gitwe at 07:00, Nemba at 07:15 would miss their slots, and be held.")
}

test "a launch that's being confirmed is refused if another tab has changed the flight" {
  set_time_limit(120s)
  flights = [(0, pair(1, 1, 1)), (1, pair(2, 2, 2))]
  first = open_day(day_with(kaduha_and_gitwe, flights, healths: [100, 100]))
  second = open_tab("/")
  first.click("Launch Gitwe")
  second.type("Wind speed", "55")
  first.click("Go on")
  expect first.is_visible("That flight is no longer ready.")
  expect now(second) == "07:00" and verdicts(second) == ["Held", "Held"]
}

test "a landing that's being confirmed isn't saved if another tab has changed the flight" {
  set_time_limit(120s)
  var day = day_with(kaduha_and_gitwe, [(0, pair(1, 1, 1)), (8, pair(2, 2, 1))])
  day.launch(0, pair(1, 1, 1))
  day.set_now(8 * 60)
  (first, second) = (open_day(day), open_tab("/"))
  land(first, "Kaduha", "09:05", "47")
  land(second, "Kaduha", "07:55", "55")
  saved = first.stored(:local, "day")
  first.click("Go on")
  expect first.stored(:local, "day") == saved and first.is_visible(changed_elsewhere)
  expect not first.has_text(css("body"), "so nothing was saved")
}
