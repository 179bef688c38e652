fn actor_with(standing: Standing) -> Actor { Actor { name: "someone", standing } }

test "a role's hosts are found once each, in order, and an owner finds only their team's" {
  var state = State {}
  state.hosts.put("w2", Host { site: "oslo", roles: ["web", "web"], team: "shop" })
  state.hosts.put("w10", Host { site: "oslo", roles: ["pci", "web"], team: "shop" })
  state.hosts.put("w1", Host { site: "oslo", roles: ["web"], team: "bank" })
  state.hosts.put("web", Host { site: "web", roles: ["web2"], team: "shop" })

  expect actor_with(:admin).hosts_with_role(state, "web") == ["w1", "w10", "w2"]
  expect actor_with(:granted(:owner("shop"))).hosts_with_role(state, "web") == ["w10", "w2"]
  expect actor_with(:granted(:owner("bank"))).hosts_with_role(state, "pci").is_empty()
  outsider = actor_with(:granted(each(Grant.auditor, Grant.agent("w2"))))
  expect outsider.hosts_with_role(state, "web") fails error.Error { status: 403, .. }
}
