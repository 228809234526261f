// The register's tables of dated entries are all listed, added to, replaced and removed alike.
import error
import format { Flat }
import json { Json }
import server/http { Created, Reply, Response }
import server/saved_state { Tx }
import server/store { Indexes, InMemory, Table }
import ./paging { Page, Wanted }

pub data Entry<T: Owned> { id: Text, fields: Flat<T> }
pub Entry<T: Json> is Json

pub fn Entry.new<T: Copy + Owned>(id: Str, row: T) -> Entry<T> { Entry { id, fields: Flat(row) } }

pub fn list<T: Copy + Owned, By: Indexes<Text, T>>(
  rows: Table<Text, T, InMemory, By>,
  wanted: Wanted,
) -> Page<Entry<T>> {
  Page(rows.all().page(wanted.cursor, wanted.limit, (id, row) => Entry(id, row)))
}

pub fn add<T: Copy + Owned + Json, By: Indexes<Text, T>>(
  edit rows: Table<Text, T, InMemory, By>,
  edit tx: Tx,
  row: T,
) -> Response {
  id = tx.new_id()
  rows.insert(id, row)
  Created(Entry(id, row)).respond()
}

pub fn overwrite<T: Copy + Owned + Json, By: Indexes<Text, T>>(
  edit rows: Table<Text, T, InMemory, By>,
  id: Str,
  row: T,
) -> Response {
  if not rows.has(id) { fail error.not_found() }
  rows.put(id, row)
  http.json_of(200, Entry(id, row))
}

pub fn remove<T: Copy + Owned, By: Indexes<Text, T>>(
  edit rows: Table<Text, T, InMemory, By>,
  id: Str,
) -> Response {
  if not rows.has(id) { fail error.not_found() }
  rows.remove(id)
  http.empty(204)
}
