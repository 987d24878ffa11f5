import time

test "a move for some seconds can't end after the year 9999" {
  last = time.parse("9999-12-31T23:59:59Z") else panic("not a time")
  expect grant(:lasting(60), last - 60s) == :until(last)
  expect grant(:lasting(60), last - 60s + 1us) fails :bad_request
}
