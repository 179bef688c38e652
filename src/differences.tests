import ./merge { Desired }

fn seen_wrong(open: Difference?, at: Moment) -> Difference {
  resolution: Resolution = :desired(Desired { value: :number(22), sources: [] })
  seen = Observation {
    resolution,
    actual: none,
    is_excepted: true,
    is_applied: false,
    at,
    room: 4096,
  }

  :lasts(difference) = advance(open, seen, :excepted, "id") else panic("it should last")
  difference
}

test "a clock that's set back doesn't shorten a difference" {
  began = Moment.epoch() + 24h
  var difference = seen_wrong(none, began)
  for at in [began + 1h, began - 5h] { difference = seen_wrong(difference, at) }
  expect difference.seconds_until(began - 4h) == 3600
  expect difference.seconds_until(began + 2h) == 7200
}
