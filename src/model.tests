// A slow, plain version of the service, for one setting of one host. It shares no code with the
// real one. Values are their JSON, and time is in hours.
import json

pub table Place | label: Str  | rank: Int {
  company       | "company"   | 0
  site          | "site/oslo" | 1
  db            | "role/db"   | 2
  web           | "role/web"  | 2
  host          | "host/web1" | 3
}

pub table Saying | verb: Str | value: Str {
  nothing        | ""        | ""
  one            | "set"     | "1"
  two            | "set"     | "2"
  only_a         | "set"     | `["a"]`
  also_a         | "extend"  | `["a"]`
  also_b         | "extend"  | `["b"]`
}

// A stretch of hours in which the host differed.
pub data Spell { since: Int, was_excepted: Bool = false, was_contested: Bool = false }

pub data Model {
  sayings: [Saying; 5] = [:one, :nothing, :nothing, :nothing, :nothing],
  hour: Int = 0,
  excepted_until: Int = 0,
  asked_for: Text? = none,
  was_made: Bool = false,
  undone_at: List<Int> = [],
  is_contested: Bool = false,
  releases: Int = 0,
  spell: Spell? = none,
  past_spells: List<Text> = [],
}

fn Model.do_roles_disagree(self) -> Bool {
  (db, web) = (@sayings[Int(Place.db)], @sayings[Int(Place.web)])
  db != :nothing and web != :nothing and db != web and (db.verb == "set" or web.verb == "set")
}

// The value's JSON, or "conflict", or "" if no layer has the setting.
pub fn Model.desired(self) -> Text {
  if @do_roles_disagree() { return "conflict" }

  var value = ""
  for saying in @sayings {
    if saying.verb == "set" { value = saying.value }
    if saying.verb == "extend" {
      value = match json.try_decode<List<Text>>(if value == "" { "[]" } else { value }) {
        some(items) => json.encode(Set.of(items + json.decode<List<Text>>(saying.value)).keys())
        none => "conflict"
      }
    }
  }

  value
}

// What a person should be shown, as `explained` in main.tests writes it.
pub fn Model.explanation(self) -> Text {
  desired = @desired()
  base = Place.all.last_where(place => @sayings[Int(place)].verb == "set")?.rank else 0
  var words = List<Text>()
  words.push(
    if @do_roles_disagree() {
      "equal_ranks_disagree"
    } else if desired == "conflict" {
      "extends_a_non_list"
    } else {
      desired
    }
  )
  if @hour < @excepted_until { words.push("excepted") }
  if @is_contested { words.push("contested") }

  for place in Place.all {
    saying = @sayings[Int(place)]
    if saying is :nothing { continue }
    matters = if @do_roles_disagree() { place is :db | :web } else { place.rank >= base }
    effect = match (desired == "conflict", matters) {
      (true, true) => "conflicting"
      (true, false) => "unused"
      (false, true) => "supplied"
      (false, false) => "overridden"
    }

    words.push("{place.label}:\{\"{saying.verb}\":{saying.value}}:{effect}")
  }

  words.join(" ")
}

// The open difference, as `lasted` in main.tests writes it.
pub fn Model.open_spell(self) -> Text? {
  spell = try @spell
  "{@hour - spell.since}h excepted={spell.was_excepted} contested={spell.was_contested}"
}

fn Model.end_spell(edit self, ending: Str) {
  if @open_spell() is some(spell) { @past_spells.push("{spell} {ending}") }
  @spell = none
}

pub fn Model.except_for(edit self, hours: Int) {
  @excepted_until = max(@excepted_until, @hour + hours)
  @asked_for = none
}

pub fn Model.release(edit self) -> Bool {
  if not @is_contested { return false }
  @is_contested = false
  @undone_at = []
  @releases += 1
  true
}

// Returns what the agent should be told, as `orders` in main.tests writes it.
pub fn Model.report(edit self, actual: Str, says_applied: Bool) -> Text {
  desired = @desired()
  if @asked_for != some(desired) { @asked_for = none }
  if desired == "" or desired == "conflict" or desired == actual {
    @end_spell(match desired {
      "" => "unmanaged"
      "conflict" => "conflict"
      else => "matched"
    })

    @was_made = true
    return if desired == "conflict" { "s:conflict" } else { "" }
  }

  spell = @spell else Spell { since: @hour }
  if @hour < @excepted_until {
    @spell = Spell { ..spell, was_excepted: true }
    return "s:excepted"
  }

  if @asked_for.take() is not none and (@was_made or says_applied) {
    @undone_at.push(@hour)
    if @undone_at.count(hour => @hour - hour < 30 * 24) >= 3 { @is_contested = true }
  }

  @spell = Spell { ..spell, was_contested: spell.was_contested or @is_contested }
  if @is_contested { return "s:contested" }
  @asked_for = desired
  @was_made = false
  "s={desired}"
}
