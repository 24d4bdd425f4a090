// Tells a mark, which is no part of any wording, from a sign that's part of a term. The stars of
// "*lac* operon" are marks, and the one in "2*3" isn't.
import unicode
import ./lines { longest_heading }
import ./span { Span }
import ./words {
  is_apostrophe, is_footnote_char, is_footnote_number, is_letter_at, is_raised, is_word_char_at,
  key_before, stands_alone,
}

// After a shorter word than this, as in "mc²", a raised digit is a power.
pub const shortest_noted_word = 3

const plain_marks = "`\"“”„\u{201f}‚«»‹›®™†‡".char_list()
const wrappers = "*_`®™".char_list()
const closers = "\"”'’)]*_".char_list()

// These have the width of Chinese punctuation, but mean what they do in English.
const wide_signs = "＃％＆\u{ff0f}＠\u{ff3c}".char_list()

// Whether the token at this span is a mark, or a piece of one.
pub fn is_mark(chars: [Char], token: Span) -> Bool {
  at = token.from
  match chars[at] {
    'a'..='z' | 'A'..='Z' | ' ' => false
    '*' | '_' => is_one_of_a_pair(chars, at, c => c == chars[at])
    c if is_apostrophe(c) =>
      not joins_letters(chars, at) and is_one_of_a_pair(chars, at, is_apostrophe)
    '#' => is_heading_sign(chars, at)
    '·' | '…' => chars[..at].last_where(c => c != '…') is some(before) and stands_alone(before)
    '[' | ']' | '^' => is_in_bracketed_note(chars, at)
    c if is_footnote_char(c) => is_in_note(chars, token)
    c => plain_marks.has(c) or is_wide_punctuation(c)
  }
}

fn is_wide_punctuation(c: Char) -> Bool {
  c is '\u{3001}'..='\u{303f}' | '・' | '\u{fe10}'..='\u{fe19}' | '\u{ff01}'..='\u{ff65}'
    and unicode.category(c).label.starts_with("P")
    and not wide_signs.has(c)
}

// The text has white space beyond both its ends.
fn char_at(chars: [Char], at: Int) -> Char { chars.get(at) else ' ' }

// The unbroken run of such characters that this one is in, as its start and its end.
fn run_at(chars: [Char], at: Int, belongs: fn(Char) -> Bool) -> (Int, Int) {
  var from = at, to = at + 1
  while from > 0 and belongs(chars[from - 1]) { from -= 1 }
  while to < chars.size and belongs(chars[to]) { to += 1 }
  (from, to)
}

// Emphasis and single quotes come in pairs. A sign that closes nothing may be part of a term, if it
// stands alone or follows a number or a lone letter, as in "2 * 3", "A* search" and "5' end".
fn is_one_of_a_pair(chars: [Char], at: Int, is_sign: fn(Char) -> Bool) -> Bool {
  (from, to) = run_at(chars, at, is_sign)
  before = char_at(chars, from - 1)
  if before.is_space() { return not char_at(chars, to).is_space() }
  if not before.is_digit() and key_before(chars, from).char_count() != 1 { return true }

  for earlier in reverse 0..from {
    if not is_sign(chars[earlier]) or joins_letters(chars, earlier) { continue }
    (opening, end) = run_at(chars, earlier, is_sign)
    return not is_letter_at(chars, opening - 1) and not chars[end].is_space()
  }

  false
}

// The apostrophe of "**Newton**'s" is part of that word.
fn joins_letters(chars: [Char], at: Int) -> Bool {
  (from, to) = run_at(chars, at, c => wrappers.has(c))
  is_letter_at(chars, from - 1) and is_letter_at(chars, to)
}

fn is_in_line(c: Char) -> Bool { c != '\n' }

fn is_blank(c: Char) -> Bool { c.is_space() and is_in_line(c) }

// A heading's signs open its line, and may close it too.
fn is_heading_sign(chars: [Char], at: Int) -> Bool {
  (from, to) = run_at(chars, at, c => c == '#')
  opens_line = chars[..from].last_where(c => not is_blank(c)) is none | some('\n')
  closes_line = chars[to..].first_where(c => not is_blank(c)) is none | some('\n')
  if not (opens_line or (closes_line and chars[from - 1].is_space())) { return false }

  (start, end) = run_at(chars, at, is_in_line)
  line = Text.from_chars(chars[start..end]).trim().char_list()
  match line {
    ['#', next, ..] if next == '#' or next.is_space() => true
    // A line may also open with "#1" or "#include".
    ['#', next, ..] =>
      not next.is_digit() and line.size <= longest_heading and is_word_char_at(line, line.size - 1)
    else => false
  }
}

fn is_in_note(chars: [Char], token: Span) -> Bool {
  if not chars[token.from..token.to].all(is_footnote_char) { return false }

  // A comma or a dash has to follow a number. Asking that first keeps a long rule of dashes quick.
  if not chars[..=token.from].last_items(2).any(c => c.is_digit() or is_raised(c)) { return false }
  is_in_bracketed_note(chars, token.from)
    or is_in_raised_note(chars, token.from)
    or is_in_footnote_number(chars, token.from)
}

// Such as "[3]", "[3, 4]" or "[^3]". No note is numbered 0, so "[0, 1]" isn't one.
fn is_in_bracketed_note(chars: [Char], at: Int) -> Bool {
  inside = at + match chars[at] {
    '[' => 1
    ']' => -1
    else => 0
  }

  (from, to) = run_at(chars, inside, c => is_footnote_char(c) or c is ' ' | '^')
  if char_at(chars, from - 1) != '[' or char_at(chars, to) != ']' { return false }
  number = chars[from..to].filter(c => c is not (' ' | '^'))
  is_footnote_number(number) and number[0] != '0'
}

// Raised numbers are a note, unless they're the power of "mc²" or the mass of "¹⁴C".
fn is_in_raised_note(chars: [Char], at: Int) -> Bool {
  (start, end) = run_at(chars, at, c => is_footnote_char(c) and not c.is_digit())
  from = start + (chars[start..=at].find_where(is_raised) else return false)
  if not chars[at..end].any(is_raised) or is_word_char_at(chars, from) { return false }

  is_power = 0 < key_before(chars, from).char_count() < shortest_noted_word
  before = char_at(chars, from - 1)
  is_mass = (before.is_space() or before == '(') and is_letter_at(chars, end)
  not is_power and not is_mass
}

// Plain digits are a note straight after a word's punctuation, as in "dominance.2 Others".
fn is_in_footnote_number(chars: [Char], at: Int) -> Bool {
  (start, to) = run_at(chars, at, is_footnote_char)
  from = start + (chars[start..=at].find_where(c => c.is_digit()) else return false)
  stop = chars[..from].find_last_where(c => not closers.has(c)) else return false
  chars[stop] is '.' | ',' | ';' | ':' | '!' | '?'
    and (is_letter_at(chars, stop - 1) or closers.has(char_at(chars, stop - 1)))
    and is_footnote_number(chars[from..to])
    and char_at(chars, to).is_space()
}
