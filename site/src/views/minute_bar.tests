import test_tabs { css }
import ../steps { answer, figures, lisbon_replies, open_flight, text_of }

with test_tabs

test "the unexplained minutes go down as each cause is named" {
  tab = open_flight("TN 412 to Lisbon")
  left = [37, 37, 37, 33, 33, 30, 30, 30, 30, 19, 19, 19, 0]
  for i, reply in lisbon_replies {
    answer(tab, [reply])
    expect figures(tab) == "{left[i]} unexplained + {37 - left[i]} assigned = 37 min late"
  }

  expect text_of(tab, ".segment") == "4 Pushback | 3 Boarding | 11 Cleaning | 19 Inbound aircraft"
}

test "each part of the bar is as wide as its share of the delay" {
  tab = open_flight("TN 655 to Naples")
  answer(tab, ["0750", "Bag loading", "0740", "Not known", "0712", "Too few loaders"])
  expect figures(tab) == "12 unexplained + 8 assigned = 20 min late"
  expect tab.attribute(css(".segment"), "style") == "width: 40%;"
  expect tab.attribute(css(".remainder"), "style") == "width: 60%;"
}
