import test_tabs { BrowserTab, css, open_tab }

with test_tabs

fn enter_parcel(tab: BrowserTab) {
  tab.click("Add a parcel")
  tab.type("Clinic", " Kirinda ")
  tab.type("Weight (kg)", "1.25")
  tab.type("Distance one way (km)", "24")
  tab.type("Direction from the base", "SW")
}

test "a new parcel joins those that are waiting, and opens again as it was entered" {
  tab = open_tab("/")
  enter_parcel(tab)
  tab.type("Packed at, if not yet", "08:20")
  tab.click("It's urgent")
  tab.click("Save")
  expect tab.texts(css(".waiting .entry:has(.urgent) .clinic")) == ["Kirinda", "Muhororo"]
  expect tab.texts(css(".waiting .details"))[0] == "1.25 kg · 24 km SW"

  tab.click(css(".waiting .clinic", text: "Kirinda"))
  expect tab.value("Packed at, if not yet") == "08:20" and tab.is_checked("It's urgent")
  tab.type("Contents", "Gauze")
  tab.click("Save")
  expect tab.texts(css(".waiting .details"))[0] == "1.25 kg · 24 km SW · Gauze"
  expect tab.count(css(".waiting .entry")) == 4
}

test "a parcel with a blank or impossible field isn't saved" {
  set_time_limit(120s)
  tab = open_tab("/")
  mistakes = [
    ("Clinic", ""), ("Clinic", "  "),
    ("Weight (kg)", ""), ("Weight (kg)", "0"), ("Weight (kg)", "heavy"), ("Weight (kg)", "21"),
    ("Distance one way (km)", ""), ("Distance one way (km)", "-5"),
    ("Distance one way (km)", "301"),
  ]
  for (field, entry) in mistakes {
    enter_parcel(tab)
    tab.type(field, entry)
    tab.click("Save")
    expect tab.count(css(".waiting .entry")) == 3
    tab.click("Cancel")
  }
}

test "a canceled form starts blank the next time" {
  tab = open_tab("/")
  enter_parcel(tab)
  tab.click("Cancel")
  tab.click("Add a parcel")
  expect tab.value("Clinic") == "" and tab.value("Weight (kg)") == ""
}

test "a parcel that can't be flown says why, and can be removed" {
  set_time_limit(120s)
  tab = open_tab("/")
  enter_parcel(tab)
  (field, entry, reason) = each(
    ("Weight (kg)", "4.1", "No aircraft can take it"),
    ("Distance one way (km)", "120", "Beyond every battery's range"),
    ("Packed at, if not yet", "10:46", "No empty slot will work"),
  )
  tab.type(field, entry)
  tab.click("Save")
  tab.click(css(".outlook", text: reason))
  tab.click("Remove")
  expect tab.texts(css(".waiting .clinic")) == ["Muhororo", "Gisenyi", "Kaduha"]
}
