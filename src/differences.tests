import ./merge { Desired }

fn seen_wrong(open: Difference?, at: Moment) -> Difference {
  source = Contribution { layer: layers.company(), version: 1, entry: :set(:number(22)) }
  resolution: Resolution = :desired(Desired { value: :number(22), sources: [source] })
  seen = Observation {
    resolution,
    actual: none,
    is_excepted: true,
    is_applied: false,
    at,
    room: 4096,
  }

  :lasts(difference) = advance(open, seen, :excepted, "id") else panic("it should last")
  difference
}

test "a clock that's set back doesn't shorten a difference" {
  began = Moment.epoch() + 24h
  var difference = seen_wrong(none, began)
  for at in [began + 1h, began - 5h] { difference = seen_wrong(difference, at) }
  expect difference.seconds_until(began - 4h) == 3600
  expect difference.seconds_until(began + 2h) == 7200
}

test "a difference from before versions were kept gains sources only in its last sighting" {
  early = Sighting { at: Moment.epoch(), desired: some(:number(22)), actual: none }
  difference = seen_wrong(Difference { id: "d", first: early, last: early }, Moment.epoch() + 1h)
  expect json.encode(difference.first).contains(`"sources":[]`)
  expect json.encode(difference.last).contains(`"sources":[{"layer":"company","version":1}]`)
}
