import test_tabs { css, open_tab }

with test_tabs

test "returning to a date shows the same coastlines" {
  tab = open_tab("/")
  tab.type("Date", "3652")
  expect tab.texts(css(".date")) == ["1 January 1964"]
  coast = tab.attribute(css(".coast"), "d")
  for elsewhere in ["14610", "0", "4100"] {
    tab.type("Date", elsewhere)
    expect tab.attribute(css(".coast"), "d") != coast
    tab.type("Date", "3652")
    expect tab.attribute(css(".coast"), "d") == coast
  }
}

test "the page opens on the hemispheres, with both quays in the log" {
  tab = open_tab("/")
  expect tab.texts(css(".headline")) == ["Two hemispheres will now touch, without a net"]
  expect tab.texts(css(".causes li")) == [
    "Ship's log, 3 February 1955: Bumped quay. Soup for lunch.",
    "Ship's log, 17 January 1956: Bumped other quay. Same soup for lunch.",
  ]
}

test "dry dock drowns the world from the stern, and the old lands come back" {
  tab = open_tab("/")
  tab.type("Date", "4083")
  expect tab.count(css(".land")) == 8 and tab.count(css(".dry-dock")) == 0

  // Forty days in, the painters are amidships, past Tugoslavia, Ladelaide and Quaysia.
  tab.type("Date", "4123")
  expect tab.texts(css(".headline")) == ["The known world will now drown two men, one brush"]
  expect tab.attribute(css(".newest"), "width") == "1200"
  expect tab.count(css(".land")) == 5 and tab.count(css(".dry-dock")) == 1

  tab.type("Date", "4164")
  expect tab.count(css(".land")) == 0 and tab.attribute(css(".coast"), "d") == ""
  expect tab.texts(css(".causes li"))
    == ["Ship's log, 27 May 1965: Painted over it. Kippers for lunch."]

  tab.type("Date", "4400")
  expect tab.texts(css(".headline")) == ["Quaysia rises again by popular demand"]
  expect tab.count(css(".land")) == 8
}
