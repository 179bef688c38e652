// What administrators write: layers, and the values in them.
import json { Json }

// The name of a host, a site, a role or a team. Each has one spelling, and is safe in a path.
pub type Name = Text
  where is_name(it),
    "must be 1 to 253 lower-case letters, digits, dots, dashes or underscores, and begin with a letter or a digit"

fn is_name(text: Str) -> Bool {
  text.size <= 253
    and text.get(0) is some('a'..='z' | '0'..='9')
    and text.bytes.all(byte => byte is 'a'..='z' | '0'..='9' | '.' | '-' | '_')
}

pub type SettingName = Text where 1 <= it.size <= 255

pub type Value = flag(Bool) | number(Int) | text(Text) | list(List<Text>)
pub Value is Json { tag = :untagged }

// What a layer says about one setting. `set` replaces whatever the lower ranks say, even a list,
// and `extend` adds to their list.
pub type Entry = set(Value) | extend(List<Text>)
pub Entry is Json

pub type Entries = Map<SettingName, Entry>
  where it.size <= 1000, "can't have more than 1,000 settings"

// A higher level wins. A host has at most one layer of each rank, except for its roles.
pub table Rank | level: Int {
  company      | 0
  site         | 1
  role         | 2
  host         | 3
}

pub Rank is Json

// The company's layer has an empty name.
pub data LayerId { rank: Rank, name: Text }

pub fn company() -> LayerId { LayerId { rank: :company, name: "" } }

// As in "company" or "role/web", which is also the layer's path under /layers/.
pub fn LayerId.label(self) -> Text {
  if @rank is :company { "company" } else { "{@rank.name}/{@name}" }
}

// One that was saved before versions were kept is version 1.
pub data Layer {
  id: LayerId,
  entries: Entries,
  written_by: Text,
  written_at: Moment,
  version: Int = 1,
}

// What one write left a layer with. A deletion has no entries.
pub data Version {
  entries: Entries?,
  written_by: Text,
  written_at: Moment,
  restored_from: Int? = none,
}

pub fn Layer.as_version(self) -> Version {
  Version { entries: @entries, written_by: @written_by, written_at: @written_at }
}

// Returns none for a deletion.
pub fn Version.as_layer(self, id: LayerId, number: Int) -> Layer? {
  Layer {
    id,
    entries: try @entries,
    written_by: @written_by,
    written_at: @written_at,
    version: number,
  }
}
