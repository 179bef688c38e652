// A slow, plain version of the service, for one setting of one host. It shares no code with the
// real one. Values are their JSON, and time is in hours.
import json

pub table Place | label: Str  | rank: Int {
  company       | "company"   | 0
  site          | "site/oslo" | 1
  db            | "role/db"   | 2
  web           | "role/web"  | 2
  host          | "host/web1" | 3
}

pub table Saying | verb: Str | value: Str {
  nothing        | ""        | ""
  one            | "set"     | "1"
  two            | "set"     | "2"
  only_a         | "set"     | `["a"]`
  also_a         | "extend"  | `["a"]`
  also_b         | "extend"  | `["b"]`
}

pub data Model {
  sayings: [Saying; 5] = [:one, :nothing, :nothing, :nothing, :nothing],
  hour: Int = 0,
  excepted_until: Int = 0,
  asked_for: Text? = none,
  was_made: Bool = false,
  undone_at: List<Int> = [],
  is_contested: Bool = false,
  differs_since: Int? = none,
  hours_lasted: List<Int> = [],
}

// The value's JSON, or "conflict", or "" if no layer has the setting.
pub fn Model.desired(self) -> Text {
  (db, web) = (@sayings[Int(Place.db)], @sayings[Int(Place.web)])
  if db != :nothing and web != :nothing and db != web and (db.verb == "set" or web.verb == "set") {
    return "conflict"
  }

  var value = ""
  for saying in @sayings {
    if saying.verb == "set" { value = saying.value }
    if saying.verb == "extend" {
      value = match json.try_decode<List<Text>>(if value == "" { "[]" } else { value }) {
        some(items) => json.encode(Set.of(items + json.decode<List<Text>>(saying.value)).keys())
        none => "conflict"
      }
    }
  }

  value
}

pub fn Model.except_for(edit self, hours: Int) {
  @excepted_until = max(@excepted_until, @hour + hours)
  @asked_for = none
}

pub fn Model.release(edit self) -> Bool {
  if not @is_contested { return false }
  @is_contested = false
  @undone_at = []
  true
}

// Returns what the agent should be told, as `orders` in main.tests writes it.
pub fn Model.report(edit self, actual: Str, says_applied: Bool) -> Text {
  desired = @desired()
  if @asked_for != some(desired) { @asked_for = none }
  if desired == "" or desired == "conflict" or desired == actual {
    if @differs_since.take() is some(since) { @hours_lasted.push(@hour - since) }
    @was_made = true
    return if desired == "conflict" { "s:conflict" } else { "" }
  }

  @differs_since = @differs_since else @hour
  if @hour < @excepted_until { return "s:excepted" }

  if @asked_for.take() is not none and (@was_made or says_applied) {
    @undone_at.push(@hour)
    if @undone_at.count(hour => @hour - hour < 30 * 24) >= 3 { @is_contested = true }
  }

  if @is_contested { return "s:contested" }
  @asked_for = desired
  @was_made = false
  "s={desired}"
}
