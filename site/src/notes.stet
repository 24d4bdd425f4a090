// Decides what a note is. It's a dagger, some raised numbers, some numbers in square brackets, or
// plain digits after a word's punctuation, as in "dominance.2".
//
// Four questions are asked about notes, and this file answers them in turn. They agree on what a
// note's numbers are, but not on what has to be around them, since a wrong answer to each does a
// different harm. notes.tests opens with a table of the differences.
//
// 1. Does a word end here? `is_footnote_stop_at`
// 2. Is this token a mark? `is_in_note`
// 3. Does a sentence end here? `without_closers` and `without_footnote`
// 4. Where does a highlight's term end? `without_note`
//
// A new kind of note goes in `may_be_in_note` and `is_in_note`, and then it can't disguise an
// answer. It's needed in 3 only if it may follow a sentence's stop, and in 1 if it would join on to
// a word.
import unicode
import ./abbreviations { is_title, may_be_abbreviation }
import ./chars { char_at, run_at }
import ./punctuation { as_keys, daggers, emphasis, is_closer, is_trimming, pauses, stops }
import ./span { Span }
import ./tokens { Token, text_of }
import ./word_list { word_list }
import ./words { is_dash, is_letter_at, is_raised, is_raised_digit, is_word_char_at, key_before }

const most_footnote_digits = 3

// After a shorter word than this, as in "mc²", a raised digit is a power.
const shortest_noted_word = 3

// A comma or a dash, plain or raised.
fn joins_numbers(c: Char) -> Bool { c is ',' | '˒' | '⁻' or is_dash(c) }

fn is_footnote_char(c: Char) -> Bool { c.is_digit() or is_raised_digit(c) or joins_numbers(c) }

// Whether these would be a footnote's number, if they came straight after a sentence. Several that
// are joined, as in "2,3" or "4–6", count as one.
fn is_footnote_number(chars: [Char]) -> Bool {
  chars.all(is_footnote_char)
    and chars.split_where(joins_numbers).all(digits => 1 <= digits.size <= most_footnote_digits)
}

// 1. Words. Of the punctuation that a note may follow, only a period can join a letter to a digit.
// A wrong cut would leave half a word showing, so a number or an abbreviation keeps its digits.

// Whether this is the period of "dominance.2", as against that of "7.4", "p.12" or "Fig.2".
pub fn is_footnote_stop_at(chars: [Char], at: Int) -> Bool {
  if chars[at] != '.' or chars[at - 1].is_digit() or not is_footnote_number_at(chars, at + 1) {
    return false
  }

  key = key_before(chars, at)
  not is_title(key) and not may_be_abbreviation(key)
}

// The first period inside a word that could be such a one, if the word began some other way.
pub fn find_possible_footnote_stop(word: [Char]) -> Int? {
  claim if result is some(at) { 0 < at < word.size }

  for at in 1..word.size - 1 {
    if word[at] == '.' and word[at + 1].is_digit() and not word[at - 1].is_digit() { return at }
  }

  none
}

// The number may be the first of several, as in "2,3", or have a bracket after it.
fn is_footnote_number_at(chars: [Char], at: Int) -> Bool {
  ahead = chars[at..].first_items(most_footnote_digits + 1)
  is_footnote_number(ahead[..ahead.find_where(c => not unicode.is_word_char(c)) else ahead.size])
}

// 2. Marks. Passing over a note only hides more repeats, so every kind counts, anywhere in a
// sentence. These are found before there are tokens, so they go by the characters.

pub fn may_be_in_note(c: Char) -> Bool {
  c is '[' | ']' | '^' or is_footnote_char(c) or daggers.has(c)
}

// Whether the token at this span is a note, or a piece of one.
pub fn is_in_note(chars: [Char], token: Span) -> Bool {
  at = token.from
  if daggers.has(chars[at]) { return true }
  if chars[at] is '[' | ']' | '^' { return is_in_bracketed_note(chars, at) }
  if not chars[at..token.to].all(is_footnote_char) { return false }

  // A comma or a dash has to follow a number. Asking that first keeps a long rule of dashes quick.
  if not chars[..=at].last_items(2).any(c => c.is_digit() or is_raised(c)) { return false }
  is_in_bracketed_note(chars, at) or is_in_raised_note(chars, at) or is_in_plain_note(chars, at)
}

// Such as "[3]", "[3, 4]" or "[^3]". No note is numbered 0, so "[0, 1]" isn't one.
fn is_in_bracketed_note(chars: [Char], at: Int) -> Bool {
  inside = at + match chars[at] {
    '[' => 1
    ']' => -1
    else => 0
  }

  (from, to) = run_at(chars, inside, c => is_footnote_char(c) or c is ' ' | '^')
  if char_at(chars, from - 1) != '[' or char_at(chars, to) != ']' { return false }
  number = chars[from..to].filter(c => c is not (' ' | '^'))
  is_footnote_number(number) and number[0] != '0'
}

// Raised numbers are a note, unless they're the power of "mc²" or the mass of "¹⁴C".
fn is_in_raised_note(chars: [Char], at: Int) -> Bool {
  (start, end) = run_at(chars, at, c => is_footnote_char(c) and not c.is_digit())
  from = start + (chars[start..=at].find_where(is_raised) else return false)
  if not chars[at..end].any(is_raised) or is_word_char_at(chars, from) { return false }

  is_power = 0 < key_before(chars, from).char_count() < shortest_noted_word
  before = char_at(chars, from - 1)
  is_mass = (before.is_space() or before == '(') and is_letter_at(chars, end)
  not is_power and not is_mass
}

// Unlike a sentence's closers, these have emphasis, for "**dominance.**2". They also lack "»", "」"
// and the wide brackets. No rule calls for that, but adding them would change what some cards hide.
const enclosing_signs = `"”'’)]`.char_list() + emphasis

// Plain digits are a note straight after a word's punctuation, as in "dominance.2 Others".
fn is_in_plain_note(chars: [Char], at: Int) -> Bool {
  (start, to) = run_at(chars, at, is_footnote_char)
  from = start + (chars[start..=at].find_where(c => c.is_digit()) else return false)
  stop = chars[..from].find_last_where(c => not enclosing_signs.has(c)) else return false
  (stops.has(chars[stop]) or pauses.has(chars[stop]))
    and (is_letter_at(chars, stop - 1) or enclosing_signs.has(char_at(chars, stop - 1)))
    and is_footnote_number(chars[from..to])
    and char_at(chars, to).is_space()
}

// 3. Sentences. A note matters here only if it stands between a stop and the next sentence, so one
// after a comma doesn't count. These also miss a dagger, a number after emphasis and "[3, 4]", and
// take any one word in square brackets. No rule calls for that, but a change would move the ends of
// some cards' passages.

// Leaves out what may come after a full stop, which is a quote, a bracket or a note such as [12].
pub fn without_closers(tokens: [Token]) -> [Token] {
  var end = tokens.size
  while end > 0 and is_closer(tokens[end - 1]) {
    is_note = end >= 3 and tokens[end - 3].key == "[" and tokens[end - 1].key == "]"
    end -= if is_note { 3 } else { 1 }
  }

  tokens[..end]
}

const stop_texts = as_keys(stops)

// Leaves out a footnote number at the end. White space or the text's end has to come next.
pub fn without_footnote(tokens: [Token]) -> [Token] {
  before =
    tokens.find_last_where(token => not token.text.chars.all(is_footnote_char)) else return tokens
  (said, number) = (tokens[..=before], text_of(tokens[before + 1..]).char_list())
  if not is_footnote_number(number) { return tokens }

  follows_stop = without_closers(said).last() is some(stop) and stop_texts.has(stop.text)
  is_decimal = number[0].is_digit() and ends_with_decimal_point(said)
  if follows_stop and not is_decimal { said } else { tokens }
}

// A period after one of these is a decimal point, as in "p<.05".
const number_openers = word_list("= < > ≤ ≥ ≈ ± × / , : ( [ - –")

// Whether the last token is a period that closes no word, as in "a .45 Colt" or "$.50".
fn ends_with_decimal_point(tokens: [Token]) -> Bool {
  nearest = tokens.last_where(token => token.kind != :symbol or number_openers.has(token.text))
  tokens.last()?.text == "." and nearest?.kind != :word
}

// 4. Terms. This sees only the highlight, and a drag may stop inside a note, as in "Mitosis[3". A
// term that's cut too short only hides more, so any numbers and punctuation will do.

const note_openers = as_keys(stops + pauses + ['['])

// Whether this could be a part of a note such as "¹²", ".2,3" or "[3][4]".
pub fn is_part_of_note(token: Token) -> Bool {
  (token.kind == :symbol and is_trimming(token))
    or token.text.char_list().all(c => is_footnote_char(c) or is_raised(c) or c == '[')
}

// Whether the tokens from this one on are a note that comes straight after the earlier ones.
fn is_note_at(tokens: [Token], at: Int) -> Bool {
  require 0 < at < tokens.size

  (before, first) = (tokens[at - 1], tokens[at])
  opens_note = if first.text.char_list().all(is_raised) {
    is_trimming(before) or before.key.char_count() >= shortest_noted_word
  } else {
    note_openers.has(first.key) and not ends_with_decimal_point(tokens[..=at])
  }

  opens_note and before.kind != :space and tokens[at..].all(is_part_of_note)
}

// Leaves out a note at the end of a highlight.
pub fn without_note(tokens: [Token]) -> [Token] {
  claim result.is_prefix_of(tokens)
  claim every at in result.size..tokens.size { is_part_of_note(tokens[at]) }

  for at in 1..tokens.size {
    if is_note_at(tokens, at) { return tokens[..at] }
  }

  tokens
}
