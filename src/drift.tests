import ./merge { Desired }

fn seen(actual: Int, hour: Int = 0, desired: Int = 22, is_applied: Bool = false) -> Observation {
  Observation {
    resolution: :desired(Desired { value: :number(desired), sources: [] }),
    actual: some(:number(actual)),
    is_excepted: false,
    is_applied,
    at: Moment.epoch() + 1h * hour,
    room: 4096,
  }
}

test "reversals only add up to a contest within 30 days" {
  (last_hour, is_contested) = each((719, true), (720, false))
  var watch = Watch {}
  for hour in [0, 0, 1, last_hour] { _ = watch.observe(seen(80, hour, is_applied: true), "id") }
  expect (watch.contested_at is not none) == is_contested
}

test "a host that follows a changing desired value has undone nothing" {
  var watch = Watch {}
  for desired in 1..10 {
    expect watch.observe(seen(desired - 1, desired: desired, is_applied: true), "id") is :correct(_)
    expect watch.observe(seen(desired, desired: desired), "id") is :in_sync
  }

  expect watch.reversals.is_empty()
}

test "a huge value is recorded by its size and its beginning" {
  fits: Value = :text("é".repeat(2047))
  room = room_per_value([])
  expect abridged(fits, room) == some(fits)
  expect abridged(some(:text("é".repeat(2048))), room)
    == some(:text("(4098 bytes, beginning \"{"é".repeat(99)})"))
}
