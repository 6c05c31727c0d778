import ./testing/march { march }

test "on any weekday, the sample has a booked run with a load, and its limits cost nobody a bike" {
  today = march(each(1..=7))
  register = company(today)
  expect register.van.limits.most_bikes == 4 and register.keeps_limits(today - 14)
  expect register.van.booked_after(today) is [run]
    and not outlook.bikes_on(register.schedule, run).is_empty()

  unlimited = register.after(:set_limits(Limits {}), today - 14)
  expect outlook.without_bike(register.schedule, today)
    == outlook.without_bike(unlimited.schedule, today)
}
