test "the reversals that an earlier build kept in memory can be moved to the disk, as they are" {
  var state = one_host()
  contested_at = each(none, some(Moment.epoch()))
  state.watches.put(port, WatchRow { old_reversals: one_reversal(), contested_at })
  expect state.unmoved_watches() == [port]
  expect holder_may(state, "", after => after.move_reversals([port]))
  expect not holder_may(state, "", after => {
    after.move_reversals([port])
    after.reversals.put(port, one_reversal() + one_reversal())
  })

  state.move_reversals([port])
  expect state.unmoved_watches().is_empty() and state.reversals.get(port) == some(one_reversal())
  expect state.watches.get(port) == contested_at.map(at => WatchRow { contested_at: at })
}

test "an earlier build's row that has a correction keeps its reversals until that changes" {
  var state = one_host()
  correction = Issued { id: "c", value: :number(22) }
  row = WatchRow { correction, old_reversals: one_reversal() }
  state.watches.put(port, row)
  expect state.unmoved_watches().is_empty()
  state.save_watch("web1", "port", WatchUpdate { correction })
  expect state.watches.get(port) == some(row) and not state.reversals.has(port)
  expect state.reversals_of("web1", "port") == one_reversal()

  state.forget_correction("web1", "port")
  expect not state.watches.has(port) and state.reversals.get(port) == some(one_reversal())
}
