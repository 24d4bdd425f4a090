// Tells a mark, which is no part of any wording, from a sign that's part of a term. The stars of
// "*lac* operon" are marks, and the one in "2*3" isn't.
import unicode
import ./chars { char_at, run_at }
import ./lines { longest_heading }
import ./notes { is_in_note, may_be_in_note }
import ./span { Span }
import ./words { is_apostrophe, is_letter_at, is_word_char_at, key_before, stands_alone }

const plain_marks = "`\"“”„\u{201f}‚«»‹›®™".char_list()
const wrappers = "*_`®™".char_list()

// These have the width of Chinese punctuation, but mean what they do in English.
const wide_signs = "＃％＆\u{ff0f}＠\u{ff3c}".char_list()

// Whether the token at this span is a mark, or a piece of one.
pub fn is_mark(chars: [Char], token: Span) -> Bool {
  at = token.from
  match chars[at] {
    'a'..='z' | 'A'..='Z' | ' ' | '\n' | '.' => false
    '*' | '_' => is_one_of_a_pair(chars, at, c => c == chars[at])
    c if is_apostrophe(c) =>
      not joins_letters(chars, at) and is_one_of_a_pair(chars, at, is_apostrophe)
    '#' => is_heading_sign(chars, at)
    '·' | '…' => chars[..at].last_where(c => c != '…') is some(before) and stands_alone(before)
    c if may_be_in_note(c) => is_in_note(chars, token)
    c => plain_marks.has(c) or is_wide_punctuation(c)
  }
}

fn is_wide_punctuation(c: Char) -> Bool {
  c is '\u{3001}'..='\u{303f}' | '・' | '\u{fe10}'..='\u{fe19}' | '\u{ff01}'..='\u{ff65}'
    and unicode.category(c).label.starts_with("P")
    and not wide_signs.has(c)
}

// Emphasis and single quotes come in pairs. A sign that closes nothing may be part of a term, if it
// stands alone or follows a number or a lone letter, as in "2 * 3", "A* search" and "5' end".
fn is_one_of_a_pair(chars: [Char], at: Int, is_sign: fn(Char) -> Bool) -> Bool {
  (from, to) = run_at(chars, at, is_sign)
  before = char_at(chars, from - 1)
  if before.is_space() { return not char_at(chars, to).is_space() }
  if not before.is_digit() and key_before(chars, from).char_count() != 1 { return true }

  for earlier in reverse 0..from {
    if not is_sign(chars[earlier]) or joins_letters(chars, earlier) { continue }
    (opening, end) = run_at(chars, earlier, is_sign)
    return not is_letter_at(chars, opening - 1) and not chars[end].is_space()
  }

  false
}

// The apostrophe of "**Newton**'s" is part of that word.
fn joins_letters(chars: [Char], at: Int) -> Bool {
  (from, to) = run_at(chars, at, c => wrappers.has(c))
  is_letter_at(chars, from - 1) and is_letter_at(chars, to)
}

fn is_in_line(c: Char) -> Bool { c != '\n' }

fn is_blank(c: Char) -> Bool { c.is_space() and is_in_line(c) }

// A heading's signs open its line, and may close it too.
fn is_heading_sign(chars: [Char], at: Int) -> Bool {
  (from, to) = run_at(chars, at, c => c == '#')
  opens_line = chars[..from].last_where(c => not is_blank(c)) is none | some('\n')
  closes_line = chars[to..].first_where(c => not is_blank(c)) is none | some('\n')
  if not (opens_line or (closes_line and chars[from - 1].is_space())) { return false }

  (start, end) = run_at(chars, at, is_in_line)
  line = Text.from_chars(chars[start..end]).trim().char_list()
  match line {
    ['#', next, ..] if next == '#' or next.is_space() => true
    // A line may also open with "#1" or "#include".
    ['#', next, ..] =>
      not next.is_digit() and line.size <= longest_heading and is_word_char_at(line, line.size - 1)
    else => false
  }
}
