import test_tabs { css, open_tab, wait }
import ../rules/register { Register }
import ../testing/examples { delft, gouda }
import ../testing/march { booked_in_march, march, ride, run_on, spring }
import ../testing/page { open_on, open_with }
import ../testing/readings { column_texts }

with test_tabs

test "each booking is listed with its dates, and what its bikes still need" {
  tab = open_with(spring(), "/bookings")
  expect column_texts(tab, 1) == ["Ann's party", "Bob's party", "Cy's party"]
  expect column_texts(tab, 3) == ["Wed 3 Mar", "Thu 11 Mar", "Sat 13 Mar"]
  expect column_texts(tab, 4) == ["Tue 9 Mar", "Wed 17 Mar", "Fri 19 Mar"]
  expect column_texts(tab, 5) == ["2", "1", "2"]
  expect column_texts(tab, 6) == ["No van needed", "No van needed", "1 without a bike"]

  tab.type("Search", "dee")
  expect column_texts(tab, 1) == ["Cy's party"]
}

test "a tour starts at midnight in the Netherlands, while the page is open" {
  tab = open_with(spring(), "/bookings")
  wait(37h + 58m)
  expect column_texts(tab, 7) == ["Upcoming", "Upcoming", "Upcoming"]
  wait(3m)
  expect column_texts(tab, 7) == ["On the road", "Upcoming", "Upcoming"]
}

test "a first visit shows the sample, and an empty register says so" {
  expect open_tab("/bookings").is_visible("Lindqvist")
  expect open_with(Register(), "/bookings").is_visible("Nobody has booked yet.")
}

test "a party that has left still shows that its bike came by van" {
  expect column_texts(
    open_on(7, booked_in_march(1, [ride(["Ann"], gouda, delft, 6, 8)]), "/bookings"),
    6,
  ) == ["1 by van"]
}

test "until a party has left, each screen warns of a van just while the Van screen has its run" {
  set_time_limit(120s)

  // The van takes Ann's bike to Gouda on the 3rd, and she leaves on the 6th.
  moved = run_on(5, delft, gouda)
  register = booked_in_march(1, [ride(["Ann"], gouda, delft, 6, 8)])
    .after(:move_run(moved, march(3)), march(1))
  day = each(2, 3, 4, 6)
  tab = open_on(day, register, "/vans")
  runs = tab.count(css(".loads li"))
  expect runs == if day <= 3 { 1 } else { 0 }

  for address in ["/bookings", "/bookings/5", "/bookings/5/edit"] {
    tab.visit(address)
    expect tab.count(css("main .warning")) == runs
  }
}
