// How addresses, sizes, holes and effective permissions are written, for runs and hits alike.
import snapshot/page_table { Page, page_bytes }
import snapshot/permissions { Access }
import snapshot/region { Region }
import translation/effective { Effective }
import ./reading { are_permissions, is_size }

// A whole address has all of these digits, with its leading zeros.
internal const address_digits = 16

// In place of a hole's permissions, and of its address at the stage that lacks it.
internal const hole = "hole"
internal const not_mapped = "not mapped"
internal const not_backed = "not backed"

// Stands for anything else that's lacking, which mustn't look like a number or like `---`.
internal const lacking = "-"

internal fn address_text(address: u64) -> Text { address.hex(address_digits) }

// Uses the largest unit that divides the size, so that it's never rounded.
fn size_text(bytes: i128) -> Text {
  claim if 0 <= bytes <= 1 << 64 { is_size(result, bytes) }

  var amount = bytes, unit = 'B'
  for larger in "KMGT".chars {
    invariant match unit {
      'B' => _rest == "KMGT" and amount == bytes
      'K' => _rest == "MGT" and amount * (1 << 10) == bytes
      'M' => _rest == "GT" and amount * (1 << 20) == bytes
      'G' => _rest == "T" and amount * (1 << 30) == bytes
      else => unit == 'T' and _rest == "" and amount * (1 << 40) == bytes
    }

    if amount == 0 or amount % 1024 != 0 { break }
    (amount, unit) = (amount / 1024, larger)
  }

  "{amount}{unit}"
}

internal fn pages_size(pages: Page) -> Text {
  claim is_size(result, pages * 4096)

  size_text(i128(pages) * page_bytes)
}

internal fn region_size(region: Region) -> Text {
  claim is_size(result, region.last - region.first + 1)

  size_text(i128(region.last) - region.first + 1)
}

// Writes a word such as "r!-".
internal fn permissions_text(effective: Effective) -> Text {
  claim are_permissions(result, effective)

  var word = ""
  for access in Access.all { word.push_char(symbol(effective, access)) }
  word
}

fn symbol(effective: Effective, access: Access) -> Char {
  if effective.allowed.allows(access) { return access.letter }
  if effective.marked.allows(access) { '!' } else { '-' }
}

test size_text {
  0                       => "0B"
  4097                    => "4097B"
  4096                    => "4K"
  0x20_0000               => "2M"
  0x20_1000               => "2052K"
  0x4000_0000             => "1G"
  0x1_0000_0000_0000_0000 => "16777216T"
}
