import ./hosts { Host }

type Whose = own | retired_namesake | neighbor
type Ends = earlier | now | later
data Saved { whose: Whose, ends: Ends, is_approved: Bool, is_canceled: Bool }

fn save(edit state: State, n: Int, saved: Saved) {
  stamp = Stamp { by: "bo", at: Moment.epoch() }
  id = if saved.whose is :retired_namesake { "a{n}" } else { "c{n}" }
  state.exceptions.put(id, Exception {
    host: if saved.whose is :neighbor { "web10" } else { "web1" },
    setting: "port",
    reason: "test",
    until: Moment.epoch() + 1h * (Int(saved.ends) - 1),
    requested: stamp,
    approved: if saved.is_approved { stamp } else { none },
    canceled: if saved.is_canceled { stamp } else { none },
  })
}

test "a host is full just when 2,000 of its own exceptions are open" (others: List<Saved>) {
  set_time_limit(2m)
  var state = State {}
  state.hosts.put("web1", Host { site: "oslo", roles: [], team: "shop", registration: "b" })
  open = Saved { whose: :own, ends: :later, is_approved: false, is_canceled: false }
  for n, saved in others + List.filled(1999, open) { save(edit state, n, saved) }

  expect is_full(state, "web1", Moment.epoch())
    == others.any(one => one.whose is :own and one.ends is :later and not one.is_canceled)
}
