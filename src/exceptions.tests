test "an exception is over at the very moment that it names" {
  until = Moment.epoch() + 1h
  stamp = Stamp { by: "ada", at: Moment.epoch() }
  exception = Exception {
    host: "web1",
    setting: "port",
    reason: "test",
    until,
    requested: stamp,
    approved: stamp,
  }

  expect exception.status(until - 1ms) == :in_force
  expect exception.status(until) == :expired

  // A clock that's set back doesn't suspend it.
  expect exception.status(Moment.epoch() - 1h) == :in_force
}
