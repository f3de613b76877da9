import test_tabs { css, role }
import ./days { day_with, open_day }
import ./tables { open_screen, row }

with test_tabs

test "an aircraft's row counts its ready flights, and says when it's free" {
  tab = open_screen("Aircraft")
  expect row(tab, "Intashya") == "Intashya | 1.8 kg | 100 | 480 | 40 | 2 | 09:25"
  expect row(tab, "Kagoma") == "Kagoma | 4.0 kg | 90 | 560 | 50 | 2 | 10:04"
}

test "an aircraft can be added and removed" {
  tab = open_screen("Aircraft")
  tab.click("Add an aircraft")
  tab.type("Name", "Inyange")
  tab.type("Heaviest parcel (kg)", "2.2")
  tab.type("Airspeed (km/h)", "110")
  tab.type("Power when empty (W)", "450")
  tab.type("Strongest wind (km/h)", "35")
  tab.click("Save")
  expect row(tab, "Inyange") == "Inyange | 2.2 kg | 110 | 450 | 35 | 0 | 07:00"
  tab.click("Change Inuma")
  tab.click("Remove")
  expect tab.texts(css(".summary dd"))[0] == "4 of 12"
}

test "taking an aircraft out of service holds its flights" {
  tab = open_screen("Aircraft")
  tab.click("Change Inuma")
  tab.click("It's in service")
  tab.click("Save")
  tab.click(role(:tab, "Board"))
  expect tab.texts(css(".trouble .reason"))[0] == "Inuma is out of service."
  expect tab.texts(css(".swap li"))[0] == "Nyanza flies on Umusambi"
}

test "an aircraft can't take another's name, whatever its case or spaces, but can respell its own" {
  set_time_limit(120s)
  tab = open_day(day_with([], []))
  tab.click(role(:tab, "Aircraft"))
  tab.click("Change A2")
  tab.type("Name", " a1 ")
  expect tab.is_visible("There's already one called A1.") and tab.is_disabled("Save")
  tab.type("Name", "a2")
  tab.click("Save")
  expect tab.texts(css(".row-link")) == ["A1", "a2"]
}
