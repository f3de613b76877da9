// The figures for the sample morning were worked out apart from this program, by trigonometry.
import test_tabs { css, open_tab }
import ./steps { verdicts }

with test_tabs

test "each flight shows its parcel, its aircraft and its battery" {
  tab = open_tab("/")
  expect tab.texts(css(".launch"))[..3] == ["07:00", "07:15", "07:30"]
  expect tab.count(css(".slot")) == 16
  expect tab.texts(css(".slot .clinic")).join(" ")
    == "Nyanza Gitwe Kibuye Kibogora Nemba Ruli Nyamata Kibilizi Shyira"
  expect tab.texts(css(".slot .details"))[0] == "1.2 kg · 30 km S · O-negative blood"
  expect tab.texts(css(".slot .aircraft"))[..4] == ["Inuma", "Intashya", "Kagoma", "Umusambi"]
  expect tab.texts(css(".slot .battery")).join(" ") == "B5 B1 B3 B2 B4 B6 B5 B6 B3"
  expect tab.texts(css(".slot:has(.urgent) .clinic")) == ["Nyanza", "Kibogora"]
}

test "each flight shows its energy, its charge on return and whether it's ready" {
  tab = open_tab("/")
  expect tab.texts(css(".slot .energy"))
    == [350, 242, 672, 888, 542, 338, 564, 702, 602].map(energy => "uses {energy} Wh")
  expect tab.texts(css(".slot .return-charge")).join(" ")
    == "52.9% 79.4% 28.2% 9.7% 36.3% 41.3% 24.0% Runs out 35.6%"
  expect verdicts(tab).join(" ") == "Ready Ready Ready Held Ready Ready Ready Held Ready"
  expect tab.attribute(css(".slot:first-child .level"), "style") == "width: 52.9%;"
  expect tab.attribute(css(".slot:first-child .reserve"), "style") == "left: 20%;"
}

test "only a ready flight has times" {
  tab = open_tab("/")
  expect tab.texts(css(".slot .delivery"))
    == ["07:19", "07:27", "07:55", "08:45", "09:06", "09:32", "10:32"].map(at => "arrives {at}")
  expect tab.texts(css(".slot .landing"))
    == ["07:38", "07:41", "08:33", "09:15", "09:22", "09:54", "11:09"].map(at => "back {at}")
  expect tab.texts(css(".slot .recharged"))
    == ["08:17", "08:13", "09:33", "10:07", "10:00", "10:47", "12:05"].map(at => "full again {at}")
}

test "the summary counts ready flights, and leaves out held ones" {
  tab = open_tab("/")
  expect tab.texts(css(".summary dd")) == ["7 of 12", "1 of 3", "2", "11:09"]
}
