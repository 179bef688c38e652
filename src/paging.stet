// What the lists have in common.
import server/http
import server/store
import ./layers { Name }

pub type PageSize = Int where 1 <= it <= 200
pub data PageQuery is http.Query { from: Text = "", limit: PageSize = 50 }

// For a list of records that can be narrowed to one host.
pub data RecordQuery is http.Query { host: Name?, from: Text = "", limit: PageSize = 50 }

// One page of a table of records, from the highest id down. If the query names a host, it has just
// that host's, and only those whose ids come after `begin` (see `Actor.records_begin`).
pub fn RecordQuery.newest_first<V: Copy + Owned, In: store.Place<V>, By: store.Indexes<Text, V>, T: Owned>(
  self,
  records: store.Table<Text, V, In, By>,
  by_host: pure fn(By) -> store.Index<Text>,
  begin: Str,
  to_item: fn(Text, V) -> T?,
) -> store.Page<T> {
  host = @host else return records.all().reversed().page(@from, @limit, to_item)
  records.all_with_key(by_host, host).after(begin).reversed().page(@from, @limit, to_item)
}
