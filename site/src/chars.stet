// Looks around one place in a text.

// The text has white space beyond both its ends.
pub fn char_at(chars: [Char], at: Int) -> Char { chars.get(at) else ' ' }

// The unbroken run of such characters that this one is in, as its start and its end.
pub fn run_at(chars: [Char], at: Int, belongs: fn(Char) -> Bool) -> (Int, Int) {
  var from = at, to = at + 1
  while from > 0 and belongs(chars[from - 1]) { from -= 1 }
  while to < chars.size and belongs(chars[to]) { to += 1 }
  (from, to)
}
