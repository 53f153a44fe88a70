// The reasons for refusing a snapshot.
pub module

pub table Problem | message: LogLine {
  not_a_snapshot  | "this isn't a snapshot, since it doesn't begin with `guest-snapshot 1`"
  stray_cr        | "there's a stray CR, and only LF or CR LF ends a line"
  not_utf8        | "the line isn't UTF-8"
  unknown_record  | "expected `region`, `guest`, `host` or `end`"
  bad_region      | "expected `region ADDRESS SIZE NAME`"
  bad_entry       | "expected `guest` or `host`, and then `ADDRESS TARGET SIZE PERMISSIONS`"
  bad_permissions | "permissions are r or -, then w or -, and then x or -"
  unaligned       | "an entry's addresses and size have to be multiples of 4K"
  mapped_twice    | "an earlier entry of this table already maps one of these pages"
  bad_address     | "an address is 0x and a hexadecimal number of up to 64 bits"
  bad_size        | "a size is a number above 0, such as 4096, 0x1000 or 4K"
  past_the_top    | "the range goes past the top of the 64-bit address space"
  after_end       | "only comments can follow `end`"
  cut_short       | "there's no `end` line, so the snapshot may have been cut short"
}

pub data Invalid { line_number: Int, problem: Problem }

pub Invalid is Shown {
  fn text(self) -> LogLine { "line {@line_number}: {@problem.message}" }
}
