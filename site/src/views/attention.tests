import test_tabs { css, open_tab }

with test_tabs

test "each held flight says why, and names the short trip that took its battery" {
  tab = open_tab("/")
  expect tab.texts(css(".trouble h3")) == ["Kibogora at 07:45 is held", "Kibilizi at 09:30 is held"]
  expect tab.texts(css(".trouble .reason")) == [
    "B2 would return with 9.7%, and has to stay above 20%.",
    "The trip takes 702 Wh, and B6 holds only 575 Wh. B6 isn't cooled and charged until 10:00.",
  ]
  expect tab.texts(css(".trouble .clash")) == [
    "Gitwe (21 km) takes B1, the only battery fit for Kibogora (78 km) at 07:45. "
      + "It isn't full again until 08:13.",
  ]
}

test "a swap does what it says" {
  tab = open_tab("/")
  expect tab.texts(css(".swap li")) == [
    "Gitwe takes B6 in place of B1",
    "Kibogora takes B1 in place of B2",
    "Kibilizi takes B2 in place of B6",
  ]
  tab.click("Swap for Kibogora")

  // With B1 away until 10:38, taking B2 at 09:30 would now leave nothing fit for Gisenyi's parcel.
  expect tab.texts(css(".swap li"))
    == ["Kibilizi moves from 09:30 to 10:30 and takes B2 in place of B6"]
  tab.click("Swap for Kibilizi")
  expect tab.texts(css(".slot:nth-child(15) .clinic")) == ["Kibilizi"]
  expect tab.texts(css(".slot .battery")).join(" ") == "B5 B6 B3 B1 B4 B6 B5 B3 B2"
  expect tab.texts(css(".summary dd"))[..3] == ["9 of 12", "2 of 3", "0"]
}
