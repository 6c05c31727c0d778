import test_tabs { css, open_tab, wait }
import ../fixtures { column_texts, open_with, spring }
import ../rules/register { Register }

with test_tabs

test "each booking is listed with its dates, and what its bikes still need" {
  tab = open_with(spring(), "/bookings")
  expect column_texts(tab, 1) == ["Ann's party", "Bob's party", "Cy's party"]
  expect column_texts(tab, 3) == ["Wed 3 Mar", "Thu 11 Mar", "Sat 13 Mar"]
  expect column_texts(tab, 4) == ["Tue 9 Mar", "Wed 17 Mar", "Fri 19 Mar"]
  expect column_texts(tab, 5) == ["2", "1", "2"]
  expect column_texts(tab, 6) == ["No van needed", "No van needed", "1 without a bike"]

  tab.type("Search", "dee")
  expect column_texts(tab, 1) == ["Cy's party"]
}

test "a tour starts at midnight in the Netherlands, while the page is open" {
  tab = open_with(spring(), "/bookings")
  wait(37h + 58m)
  expect column_texts(tab, 7) == ["Upcoming", "Upcoming", "Upcoming"]
  wait(3m)
  expect column_texts(tab, 7) == ["On the road", "Upcoming", "Upcoming"]
}

test "a first visit shows the sample, and an empty register says so" {
  expect open_tab("/bookings").is_visible("Lindqvist")
  expect open_with(Register(), "/bookings").is_visible("Nobody has booked yet.")
}
