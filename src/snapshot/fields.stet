// Reads the fields of a snapshot's line.
import ./format
import ./page_table { Page, page_bytes }
import ./problem { Problem }
import ./words

const blanks = ascii_set(" \t")

// The binary logarithm of what a size's suffix stands for.
table unit_bits(suffix: u8) -> Int? {
  'K'  => 10
  'M'  => 20
  'G'  => 30
  'T'  => 40
  else => none
}

// Returns the first word of a trimmed text, and the trimmed rest.
internal fn split_word(text: Str) -> (Str, Str) {
  claim result.0 == format.cut(text).0 and result.1 == format.cut(text).1

  at = text.find_in(blanks) else return (text, "")
  (text[..at], text[at..].trim_start())
}

// The 0x is required, or 1000 would be quietly read as a number that its writer didn't mean.
fn address(word: Str) -> u64? {
  claim result == words.address(word)

  (try word.strip_prefix("0x")).bytes.parse_digits_u64(16)
}

fn size(word: Str) -> i128? {
  claim result == words.size(word)

  if word.starts_with("0x") { return i128(try address(word)) }
  bits = unit_bits(try word.bytes.last()) else return i128(try word.to_u64())
  i128(try word.bytes[..word.size - 1].to_u64()) << bits
}

// Returns the addresses of a range's first and last bytes.
internal fn byte_range(address_word: Str, size_word: Str) -> (u64, u64) {
  claim if succeeds { result.0 <= result.1 }
  claim if words.range(address_word, size_word) is some(bytes) {
    succeeds and result.0 == bytes.first and result.1 + 1 == bytes.end
  } else {
    fails
  }

  first = address(address_word) else fail Problem.bad_address
  bytes = size(size_word) else fail Problem.bad_size
  if bytes <= 0 { fail Problem.bad_size }
  last = u64.of(first + bytes - 1) else fail Problem.past_the_top
  (first, last)
}

// Returns the first of a range's pages, and the page after its last.
internal fn page_range(address_word: Str, size_word: Str) -> (Page, Page) {
  claim if words.whole_pages(address_word, size_word) is some(bytes) {
    succeeds and result.0 * 4096 == bytes.first and result.1 * 4096 == bytes.end
  } else {
    fails
  }

  (first, last) = byte_range(address_word, size_word)
  if first % page_bytes != 0 or last % page_bytes != page_bytes - 1 { fail Problem.unaligned }
  (page_table.page_of(first), page_table.page_of(last) + 1)
}

test "a size is decimal, hexadecimal or has a unit" {
  expect byte_range("0x1000", each("4096", "0x1000", "4K")) == (0x1000, 0x1fff)
  expect byte_range("0x0", "2M") == (0, 0x1f_ffff)
  expect byte_range("0x0", "1G") == (0, 0x3fff_ffff)
  expect byte_range("0xA", "1") == (10, 10)
}

test "a range may reach the top of memory, but not pass it" {
  expect byte_range("0x0", "16777216T") == (0, u64.max_value())
  expect byte_range("0xfffffffffffff000", "4K") == (0xffff_ffff_ffff_f000, u64.max_value())
  expect byte_range("0xfffffffffffff000", each("4097", "18446744073709551615T")) fails :past_the_top
}

test "a malformed number is refused" {
  expect byte_range(
    each("", "1000", "0x", "0xg", "-0x1", "0x10000000000000000"),
    "1",
  ) fails :bad_address
  expect byte_range(
    "0x0",
    each("", "0", "0K", "K", "-1", "4k", "0x1K", "1.5M", "é"),
  ) fails :bad_size
}
