test "midnight is on the stroke, even if the clock gives parts of a millisecond" {
  midnight = Moment.epoch() + 21h
  now = Moment.checked_from_micros(midnight.micros() + 1) else panic("it's in range")
  expect midnight_before(each(midnight, now, now + 23h + 59m)) == midnight
  expect midnight_before(midnight - 1ms) == midnight - 24h
}
