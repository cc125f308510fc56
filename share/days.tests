// A scene starts on Monday, March 1, 2027. `march(32)` is April 1.
pub fn march(day_of_month: Int) -> Day { 20_877 + day_of_month }

expect day_name(march(8), march(1)) == "Mon, Mar 8"
expect day_name(march(307), march(306)) == "Sat, Jan 1, 2028"
expect full_date(march(32)) == "Apr 1, 2027"

test "weekdays agree with the standard library's" (day: Day) {
  expect Int(weekday_of(day)) + 1 == date_of(day).weekday()
}
