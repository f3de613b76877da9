import test_tabs { css, role }
import ./tables { open_screen, row }

with test_tabs

test "a battery's row has its condition and what the day does to it" {
  tab = open_screen("Batteries")
  tab.type("Wind speed", "0")

  // In still air, 55 km takes 580 Wh and 56 km takes 597 Wh, and B5 can spare 595 Wh. Its last
  // flight lands at 09:52 having used 540 Wh.
  expect row(tab, "B5") == "B5 | 62 | 744 | 100 | Enter | 55 | 2 | 2 | 10:43"
  tab.type("Wind speed", "40")
  expect row(tab, "B5").starts_with("B5 | 62 | 744 | 100 | Enter | 46 |")
}

test "a battery's condition decides whether its flights are ready" {
  tab = open_screen("Batteries")
  tab.click("Change B2")
  tab.type("Health (% of new)", "93")
  tab.click("Save")
  expect tab.texts(css(".summary dd"))[..3] == ["8 of 12", "2 of 3", "1"]
  tab.click("Change B2")
  tab.click("It's in service")
  tab.click("Save")
  expect row(tab, "B2").ends_with("| 0 | 0 | Out of service")
  tab.click(role(:tab, "Board"))
  expect tab.texts(css(".trouble .reason"))[0] == "B2 is out of service."
}

test "a battery can be added, and removing one sends its parcels back to wait" {
  tab = open_screen("Batteries")
  tab.click("Add a battery")
  tab.type("Name", "B7")
  tab.type("Energy when new (Wh)", "1000")
  tab.type("Health (% of new)", "90")
  tab.type("Charge at first launch (%)", "50")
  tab.click("Save")
  expect row(tab, "B7").starts_with("B7 | 90 | 900 | 50 |") and row(tab, "B7").ends_with("07:30")
  tab.click("Change B5")
  tab.click("Remove")
  tab.click(role(:tab, "Board"))
  expect tab.texts(css(".waiting .clinic"))
    == ["Nyanza", "Muhororo", "Gisenyi", "Kaduha", "Nyamata"]
}

test "two batteries can't have one name" {
  tab = open_screen("Batteries")
  tab.click("Change B2")
  tab.type("Name", "b1 ")
  expect tab.is_visible("There's already one called B1.") and tab.is_disabled("Save")
}
