// What the page's tests read off the board, and then what they do on it.
import test_tabs { BrowserTab, css, role }

pub fn now(tab: BrowserTab) -> Text { tab.texts(css(".present .time"))[0] }

// Each slot's clinic, aircraft and battery, and then its arrival or "Held". An empty slot is "".
pub fn launches(tab: BrowserTab) -> List<Text> {
  List.filled_by(tab.count(css(".slot")), slot => {
    parts = ".clinic, .aircraft, .battery, .delivery, .held .verdict"
    tab.texts(css(".slot:nth-child({slot + 1}) :is({parts})")).join(" ")
  })
}

// All that a slot's row says about its flight.
pub fn figures(tab: BrowserTab, slot: Int) -> Text {
  parts = ".clinic, .landing, .recharged, .return-charge, .energy, .verdict, .delivery, .flag"
  tab.texts(css(".slot:nth-child({slot + 1}) :is({parts})")).join(", ")
}

pub fn verdicts(tab: BrowserTab) -> List<Text> { tab.texts(css(".slot .verdict")) }

// What each waiting parcel says of when it could arrive.
pub fn outlooks(tab: BrowserTab) -> List<Text> { tab.texts(css(".outlook")) }

// The parcel, aircraft and battery that are chosen in a slot's dialog.
pub fn chosen(tab: BrowserTab) -> List<Text> {
  tab.texts(css(".choice:has(:checked) :is(.clinic, .about strong)"))
}

// The groups in a slot's dialog are "parcels", "fleet" and "batteries", and places count from 1.
pub fn choose(tab: BrowserTab, group: Str, place: Int) {
  tab.click(css("dialog .{group} label:nth-of-type({place}) input"))
}

pub fn set_now(tab: BrowserTab, time: Str) {
  tab.click("Set Now")
  tab.type("The time now", time)
  tab.click("Save")
}

pub fn pick(tab: BrowserTab, item: Str) {
  tab.click("More")
  tab.click(item)
}

// This leaves the form open.
pub fn type_parcel(tab: BrowserTab, clinic: Str, distance: Int, weight: Str = "1") {
  tab.click("Add a parcel")
  tab.type("Clinic", clinic)
  tab.type("Weight (kg)", weight)
  tab.type("Distance one way (km)", "{distance}")
}

pub fn add_parcel(
  tab: BrowserTab,
  clinic: Str,
  distance: Int,
  packed_at: Str? = none,
  is_urgent: Bool = false,
) {
  type_parcel(tab, clinic, distance)
  if packed_at is some(time) { tab.type("Packed at, if not yet", time) }
  if is_urgent { tab.click("It's urgent") }
  tab.click("Save")
}

// Fills in and submits a landing's form that's already open.
pub fn enter_landing(tab: BrowserTab, time: Str, charge: Str) {
  tab.type("Landed at", time)
  tab.type("Charge left (%)", charge)
  tab.press_in("Charge left (%)", "enter")
}

pub fn land(tab: BrowserTab, clinic: Str, time: Str, charge: Str) {
  tab.click("Land {clinic}")
  enter_landing(tab, time, charge)
}

// Opens the form for a reading of B1.
pub fn open_reading(tab: BrowserTab) {
  tab.click(role(:tab, "Batteries"))
  tab.click("Enter the charge of B1")
}

// Fills in and submits a reading's form that's already open.
pub fn enter_reading(tab: BrowserTab, charge: Str) {
  tab.type("Charge now (%)", charge)
  tab.press_in("Charge now (%)", "enter")
}

// This goes back to the board afterwards.
pub fn read_b1(tab: BrowserTab, charge: Str) {
  open_reading(tab)
  enter_reading(tab, charge)
  tab.click(role(:tab, "Board"))
}
