// An agent's reports, and the corrections that it gets.
import json
import server/scenarios { wait }
import ./helpers { admin, agent_of, orders, put_host, put_layer, report, web1_with, with_server }

with scenarios

test "an agent gets just the corrections that it needs" {
  with_server(() => {
    agent = web1_with(`{"dns":{"set":["a","b"]},"port":{"set":22}}`)
    expect not admin().get("/hosts/web1").contains("last_check_in")
    expect orders(report(agent, `{"dns":["a","b"],"port":22,"other":1}`)) == ""
    expect admin().get("/hosts/web1").contains("last_check_in")
    expect orders(report(agent, `{"dns":["b","a"],"port":"22"}`)) == `dns=["a","b"] port=22`
    expect orders(report(agent, `{"port":null}`)) == `dns=["a","b"] port=22`
  })
}

test "a setting in conflict is left alone, and the others are still corrected" {
  with_server(() => {
    agent = web1_with(`{"port":{"set":22},"swap":{"set":5}}`).with_header("idempotency-key", "same")
    expect orders(report(agent, `{}`)) == "port=22 swap=5"
    _ = put_layer("role/web", `{"swap":{"set":60}}`)
    _ = put_layer("role/db", `{"swap":{"set":1}}`)
    expect orders(report(agent, `{}`)) == "port=22 swap:conflict"
    _ = admin().delete("/layers/role/web")
    expect orders(report(agent, `{}`)) == "port=22 swap=1"
  })
}

test "a value that no layer could hold is corrected, and doesn't hold up the others" {
  with_server(() => {
    agent = web1_with(`{"port":{"set":22},"ratio":{"set":"0.5"}}`)
    expect orders(report(agent, `{"load":0.25,"port":80,"ratio":0.5}`)) == "port=22"
    expect orders(report(agent, `{"port":[22,80],"ratio":0.75}`)) == `port=22 ratio="0.5"`
    expect admin().get("/differences").text_at("differences.0.last.actual") == "[22,80]"
  })
}

test "whatever a host reports, each wrong setting is corrected and recorded" (sample: json.Sample) {
  with_server(() => {
    agent = web1_with(`{"motd":{"set":"Keep out."},"port":{"set":22}}`)
    value = json.encode_deep(sample.tree())
    answer = report(agent, "\{\"motd\":{value},\"other\":{value}}")
    wrong: List<Text> = if value == `"Keep out."` { [] } else { [`motd="Keep out."`] }
    expect orders(answer) == (wrong + ["port=22"]).join(" ")
    expect admin().get("/differences").int_at("differences.size") == wrong.size + 1
  })
}

test "a runaway agent is slowed down, and others aren't" {
  with_server(() => {
    agent = web1_with(`{}`)
    _ = put_host("web2")
    statuses = List.filled_by(310, _ => report(agent, `{}`).status())
    expect statuses[..300].all(status => status == 200) and statuses.has(429)
    expect report(agent_of("web2"), `{}`).status() == 200
    wait(1m)
    expect report(agent, `{}`).status() == 200
  })
}
