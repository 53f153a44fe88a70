// What the words of a snapshot mean, as README.md gives them. Only claims use this, and it calls
// none of the code that it judges.
pub module

import ./permissions { Permissions }

pub spec fn number(digits: [u8], radix: Int) -> Int? {
  are_digits = digits.size > 0 and every digit in digits { digit_of(digit) < radix }
  value = value_of_digits(digits, radix)
  if are_digits and value < 1 << 64 { value } else { none }
}

pub spec fn address(word: [u8]) -> Int? { number(try word.strip_prefix("0x"), 16) }

pub spec fn unit_bytes(suffix: u8) -> Int? {
  match suffix {
    'K' => 1024
    'M' => 1024 * 1024
    'G' => 1024 * 1024 * 1024
    'T' => 1024 * 1024 * 1024 * 1024
    else => none
  }
}

pub spec fn size(word: [u8]) -> Int? {
  if word.starts_with("0x") { return address(word) }
  unit = unit_bytes(try word.last()) else return number(word, 10)
  (try number(word[..word.size - 1], 10)) * unit
}

// The bytes `first..end`.
pub spec data Extent { first: Int, end: Int }

// A range isn't empty, and doesn't pass the top of memory.
pub spec fn range(address_word: [u8], size_word: [u8]) -> Extent? {
  first = try address(address_word)
  end = first + try size(size_word)
  if first < end <= 1 << 64 { Extent { first, end } } else { none }
}

pub spec fn whole_pages(address_word: [u8], size_word: [u8]) -> Extent? {
  bytes = try range(address_word, size_word)
  if bytes.first % 4096 == 0 and bytes.end % 4096 == 0 { bytes } else { none }
}

pub spec fn permissions(word: [u8]) -> Permissions? {
  if word is not ['r' | '-', 'w' | '-', 'x' | '-'] { return none }
  Permissions {
    is_readable: word[0] != '-',
    is_writable: word[1] != '-',
    is_executable: word[2] != '-',
  }
}
