// What may be done with a page.
pub module

import ./words

pub table Access | letter: Char {
  reading        | 'r'
  writing        | 'w'
  executing      | 'x'
}

pub data Permissions { is_readable: Bool, is_writable: Bool, is_executable: Bool }

pub fn Permissions.allows(self, access: Access) -> Bool {
  match access {
    :reading => @is_readable
    :writing => @is_writable
    :executing => @is_executable
  }
}

pub fn Permissions.is_empty(self) -> Bool { not (@is_readable or @is_writable or @is_executable) }

pub fn Permissions.intersection(self, other: Permissions) -> Permissions {
  claim every access: Access {
    result.allows(access) == (@allows(access) and other.allows(access))
  }

  Permissions {
    is_readable: @is_readable and other.is_readable,
    is_writable: @is_writable and other.is_writable,
    is_executable: @is_executable and other.is_executable,
  }
}

pub fn Permissions.union(self, other: Permissions) -> Permissions {
  Permissions {
    is_readable: @is_readable or other.is_readable,
    is_writable: @is_writable or other.is_writable,
    is_executable: @is_executable or other.is_executable,
  }
}

// What this allows and the other doesn't.
pub fn Permissions.difference(self, other: Permissions) -> Permissions {
  Permissions {
    is_readable: @is_readable and not other.is_readable,
    is_writable: @is_writable and not other.is_writable,
    is_executable: @is_executable and not other.is_executable,
  }
}

// Reads a word such as "r-x".
pub fn parse(word: Str) -> Permissions? {
  claim result == words.permissions(word)

  if word.bytes is not ['r' | '-', 'w' | '-', 'x' | '-'] { return none }
  Permissions {
    is_readable: word.has('r'),
    is_writable: word.has('w'),
    is_executable: word.has('x'),
  }
}

pub fn Permissions.letters(self) -> Text {
  claim words.permissions(result) == self

  var word = ""
  for access in Access.all {
    word.push_char(if @allows(access) { access.letter } else { '-' })
  }

  word
}

test "each letter stands for its own access" {
  expect parse("r--") == Permissions { is_readable: true, is_writable: false, is_executable: false }
  expect parse("-w-") == Permissions { is_readable: false, is_writable: true, is_executable: false }
  expect parse("--x") == Permissions { is_readable: false, is_writable: false, is_executable: true }
}

test "permissions read back as they're written" (permissions: Permissions) {
  expect parse(permissions.letters()) == permissions
}

expect parse(each("", "rw", "rwxp", "wr-", "RWX")) is none
