// A slow, plain version of the service. It shares no code with the real one. Values are their
// JSON, and time is in hours. A Model is one setting of one host, and a Fleet has several.
import json

pub table Place | rank: Int {
  company       | 0
  site          | 1
  db            | 2
  web           | 2
  host          | 3
}

pub table Saying | verb: Str | value: Str {
  nothing        | ""        | ""
  one            | "set"     | "1"
  two            | "set"     | "2"
  only_a         | "set"     | `["a"]`
  also_a         | "extend"  | `["a"]`
  also_b         | "extend"  | `["b"]`
}

// A stretch of hours in which the host differed, and the sources at its first and last check-ins.
pub data Spell {
  since: Int,
  first: Text,
  last: Text = "",
  was_excepted: Bool = false,
  was_contested: Bool = false,
}

pub data Model {
  sayings: [Saying; 5] = [:nothing; 5],
  editions: [Text; 5] = ["", "", "", "", ""],  // as in "company@2"
  hour: Int = 0,
  excepted_until: Int = 0,
  asked_for: Text? = none,
  was_made: Bool = false,
  undone_at: List<Int> = [],
  is_contested: Bool = false,
  releases: Int = 0,
  spell: Spell? = none,
  past_spells: List<Text> = [],
}

fn Model.do_roles_disagree(self) -> Bool {
  (db, web) = (@sayings[Int(Place.db)], @sayings[Int(Place.web)])
  db != :nothing and web != :nothing and db != web and (db.verb == "set" or web.verb == "set")
}

// The value's JSON, or "conflict", or "" if no layer has the setting.
pub fn Model.desired(self) -> Text {
  if @do_roles_disagree() { return "conflict" }

  var value = ""
  for saying in @sayings {
    if saying.verb == "set" { value = saying.value }
    if saying.verb == "extend" {
      value = match json.try_decode<List<Text>>(if value == "" { "[]" } else { value }) {
        some(items) => json.encode(Set.of(items + json.decode<List<Text>>(saying.value)).keys())
        none => "conflict"
      }
    }
  }

  value
}

// The highest rank that sets the value.
fn Model.base(self) -> Int {
  Place.all.last_where(place => @sayings[Int(place)].verb == "set")?.rank else 0
}

fn Model.sources(self) -> Text {
  suppliers = Place.all.filter(place => @sayings[Int(place)] != :nothing and place.rank >= @base())
  suppliers.map(place => copy @editions[Int(place)]).join(" ")
}

// The merged result, as a preview writes it.
fn Model.merged(self) -> Text {
  if @do_roles_disagree() { return `{"conflict":"equal_ranks_disagree"}` }
  match @desired() {
    "" => `{}`
    "conflict" => `{"conflict":"extends_a_non_list"}`
    else => "\{\"value\":{@desired()}}"
  }
}

// What a person should be shown, as the scenes' `explained` writes it.
pub fn Model.explanation(self) -> Text {
  desired = @desired()
  var words = List<Text>()
  words.push(
    if @do_roles_disagree() {
      "equal_ranks_disagree"
    } else if desired == "conflict" {
      "extends_a_non_list"
    } else {
      desired
    }
  )
  if @hour < @excepted_until { words.push("excepted") }
  if @is_contested { words.push("contested") }

  for place in Place.all {
    saying = @sayings[Int(place)]
    if saying is :nothing { continue }
    matters = if @do_roles_disagree() { place is :db | :web } else { place.rank >= @base() }
    effect = match (desired == "conflict", matters) {
      (true, true) => "conflicting"
      (true, false) => "unused"
      (false, true) => "supplied"
      (false, false) => "overridden"
    }

    words.push("{@editions[Int(place)]}:\{\"{saying.verb}\":{saying.value}}:{effect}")
  }

  words.join(" ")
}

// The open difference, as the scenes' `lasted` writes it.
pub fn Model.open_spell(self) -> Text? {
  spell = try @spell
  flags = "excepted={spell.was_excepted} contested={spell.was_contested}"
  "{@hour - spell.since}h {flags} {spell.first} to {spell.last}"
}

fn Model.end_spell(edit self, ending: Str) {
  if @open_spell() is some(spell) { @past_spells.push("{spell} {ending}") }
  @spell = none
}

pub fn Model.except_for(edit self, hours: Int) {
  @excepted_until = max(@excepted_until, @hour + hours)
  @asked_for = none
}

pub fn Model.release(edit self) -> Bool {
  if not @is_contested { return false }
  @is_contested = false
  @undone_at = []
  @releases += 1
  true
}

// Only the history is left for a new host with the same name.
pub fn Model.retire(edit self) {
  _ = @release()
  @end_spell("host_retired")
  self = Model { hour: @hour, releases: @releases, past_spells: @past_spells }
}

// Returns what the agent should be told, as the scenes' `orders` writes it after the setting.
pub fn Model.report(edit self, actual: Str, says_applied: Bool) -> Text {
  desired = @desired()
  if @asked_for != some(desired) { @asked_for = none }
  if desired == "" or desired == "conflict" or desired == actual {
    @end_spell(match desired {
      "" => "unmanaged"
      "conflict" => "conflict"
      else => "matched"
    })

    @was_made = true
    return if desired == "conflict" { ":conflict" } else { "" }
  }

  begun = @spell else Spell { since: @hour, first: @sources() }
  spell = Spell { ..begun, last: @sources() }
  if @hour < @excepted_until {
    @spell = Spell { ..spell, was_excepted: true }
    return ":excepted"
  }

  if @asked_for.take() is not none and (@was_made or says_applied) {
    @undone_at.push(@hour)
    if @undone_at.count(hour => @hour - hour < 30 * 24) >= 3 { @is_contested = true }
  }

  @spell = Spell { ..spell, was_contested: spell.was_contested or @is_contested }
  if @is_contested { return ":contested" }
  @asked_for = desired
  @was_made = false
  "={desired}"
}

// One host's name begins with the other's, and so does one setting's.
pub type Machine = web1 | web10
pub type Setting = s | s2
pub type Site = oslo | lima

// Where a host is, and what it does.
pub data Posting { machine: Machine, site: Site = :oslo, is_db: Bool = true, is_web: Bool = true }

pub fn Posting.label(self, place: Place) -> Text {
  match place {
    :company => "company"
    :site => "site/{@site.name}"
    :db | :web => "role/{place.name}"
    :host => "host/{@machine.name}"
  }
}

fn Posting.has(self, place: Place) -> Bool {
  (place is not :db or @is_db) and (place is not :web or @is_web)
}

// They're in the opposite order to the one in which they're merged.
pub fn Posting.roles(self) -> List<Text> {
  [Place.web, :db].filter(place => @has(place)).map(place => copy place.name)
}

pub data Fleet {
  layers: Map<(Text, Setting), Saying> = Map(),  // by label
  writes: Map<Text, Int> = Map(),                // by label
  postings: [Posting; 2] = [Posting { machine: :web1 }, Posting { machine: :web10 }],
  models: List<Model> = List.filled(4, Model {}),
}

pub fn Fleet.model(self, machine: Machine, setting: Setting) -> edit Model {
  @models[Int(machine) * 2 + Int(setting)]
}

// Call this after a layer or a posting has changed.
pub fn Fleet.hand_down(edit self) {
  for posting in copy @postings {
    for setting in Setting.all {
      for place in Place.all {
        label = posting.label(place)
        edition = "{label}@{@writes.get(label) else 0}"
        @model(posting.machine, setting).editions[Int(place)] = edition
        saying = @layers.get((label, setting)) else :nothing
        @model(posting.machine, setting).sayings[Int(place)] = if posting.has(place) {
          saying
        } else {
          :nothing
        }
      }
    }
  }
}

// The hosts that a request for this role covers, in order of name.
pub fn Fleet.with_role(self, role: Str) -> List<Machine> {
  Machine.all.filter(machine => @postings[Int(machine)].roles().has(role))
}

// What a preview should have listed, as the scenes' `previewed` writes it.
pub fn Fleet.changes_since(self, earlier: Fleet) -> List<Text> {
  var lines = List<Text>()
  for machine in Machine.all {
    for setting in Setting.all {
      was = earlier.model(machine, setting)
      now = @model(machine, setting)
      if was.merged() == now.merged() { continue }
      var line = "{machine.name} {setting.name} {was.merged()} {now.merged()}"
      if now.merged().contains("value") {
        if now.hour < now.excepted_until {
          line += " excepted"
        } else if now.is_contested {
          line += " contested"
        }
      }

      lines.push(line)
    }
  }

  lines
}

// The JSON of a layer's entries.
pub fn Fleet.entries(self, label: Str) -> Text {
  var entries = List<Text>()
  for setting in Setting.all {
    saying = @layers.get((label, setting)) else :nothing
    if saying is not :nothing {
      entries.push("\"{setting.name}\":\{\"{saying.verb}\":{saying.value}}")
    }
  }

  "\{{entries.join(",")}}"
}

// How many differences a host may still begin, and the settings that have an open one.
pub data Ration { left: Int, open: Set<Text> = Set() }

// One comes back in each of these.
pub const tick = 24h / 20_000

// Returns how many ticks the report is too early by, or 0 if it's accepted.
pub fn Ration.report(edit self, wrong: [Text]) -> Int {
  new = wrong.count(setting => not @open.has(setting))
  if new > @left { return new - @left }
  @left -= new
  @open = Set.of(wrong)
  0
}
