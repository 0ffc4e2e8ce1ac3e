// Finds text that was cut in the middle of a character. The JSON reader refuses it, but its
// messages don't say where it is.

// Each case holds the offset of the first byte that's wrong.
pub type BrokenText = not_utf8(Int) | half_pair(Int)

pub BrokenText is Shown {
  fn text(self) -> LogLine {
    match self {
      :not_utf8(at) => "must be JSON in UTF-8, but has a broken character at byte {at}"
      :half_pair(at) => "has half of a surrogate pair at byte {at}"
    }
  }
}

const escape_size = `\u0000`.size

pub fn first_in(source: [u8]) -> BrokenText? {
  invalid = source.find_invalid_utf8()
  readable = source[..(invalid else source.size)]
  if find_half_pair(readable) is some(at) { return BrokenText.half_pair(at) }
  BrokenText.not_utf8(try invalid)
}

fn find_half_pair(source: [u8]) -> Int? {
  var at = 0
  while at < source.size {
    match escaped_unit(source, at) {
      some(0xD800..=0xDBFF) if escaped_unit(source, at + escape_size) is some(0xDC00..=0xDFFF) =>
        at += 2 * escape_size
      some(0xD800..=0xDFFF) => return at
      // What follows a backslash never begins an escape, even if it's another backslash.
      else => at += if source[at] == '\\' { 2 } else { 1 }
    }
  }

  none
}

// Returns the UTF-16 code unit of an escape such as \ud83c, if one begins here.
fn escaped_unit(source: [u8], at: Int) -> Int? {
  escape = try source.slice(at, at + escape_size)
  (try escape.strip_prefix(`\u`)).parse_digits(16)
}
