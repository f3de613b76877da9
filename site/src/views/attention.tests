import test_tabs { css, open_tab, role }
import ./tables { open_screen }

with test_tabs

test "each held flight says why, and names the short trip that took its battery" {
  tab = open_tab("/")
  expect tab.texts(css(".trouble h3")) == ["Kibogora at 07:45 is held", "Kibilizi at 09:30 is held"]
  expect tab.texts(css(".trouble .reason")) == [
    "B2 would return with 9.7%, and has to stay above 20%.",
    "The trip takes 702 Wh, and B6 holds only 575 Wh. B6 isn't cooled and charged until 10:00.",
  ]
  expect tab.texts(css(".trouble .clash")) == [
    "Gitwe (21 km) takes B1, the only battery fit for Kibogora (78 km) at 07:45. "
      + "It isn't full again until 08:13.",
  ]
}

test "a swap does what it says" {
  tab = open_tab("/")
  expect tab.texts(css(".swap li")) == [
    "Gitwe takes B6 in place of B1",
    "Kibogora takes B1 in place of B2",
    "Kibilizi takes B2 in place of B6",
  ]
  tab.click("Swap for Kibogora")
  tab.click("Swap for Kibilizi")
  expect tab.texts(css(".slot .battery")).join(" ") == "B5 B6 B3 B1 B4 B6 B5 B2 B3"
  expect tab.texts(css(".summary dd"))[..3] == ["9 of 12", "2 of 3", "0"]
  expect tab.is_visible("No flight is held, and no long trip has lost its battery.")
}

test "a double click makes one swap" {
  tab = open_tab("/")
  tab.double_click("Swap for Kibogora")
  expect tab.texts(css(".trouble h3")) == ["Kibilizi at 09:30 is held"]
}

test "a parcel that's packed late is offered a later slot, unless it's urgent" {
  set_time_limit(120s)
  tab = open_screen("Parcels")
  tab.click("Change Shyira")
  tab.type("Packed at, if not yet", "10:20")
  is_urgent = each(false, true)
  if is_urgent { tab.click("It's urgent") }
  tab.click("Save")
  tab.click(role(:tab, "Board"))
  expect tab.is_visible("The parcel isn't packed until 10:20.")
  expect tab.is_visible("Shyira moves from 10:00 to 10:30") == (not is_urgent)
}
