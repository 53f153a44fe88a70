// Makes snapshots from records, for the tests of every layer.
import snapshot { Snapshot }

// Puts records between a snapshot's first line and its `end`.
pub fn file_of(records: Str) -> Text { "guest-snapshot 1\n{records}\nend\n" }

pub fn snapshot_of(records: Str) -> Snapshot { snapshot.parse(file_of(records)) }
