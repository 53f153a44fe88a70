// Makes snapshots from records, for the tests of every layer.
import ./snapshot { Snapshot }
import ./whole_text

// Puts records between a snapshot's first line and its `end`.
pub fn file_of(records: Str) -> Text { "guest-snapshot 1\n{records}\nend\n" }

pub fn snapshot_of(records: Str) -> Snapshot { whole_text.parse(file_of(records)) }
