// What counts as one word, and when two words count as the same.
import text_search
import unicode
import ./markers { comes_before_item }
import ./page_numbers { page_number_at }
import ./span { Span }

// Chinese and Japanese have no spaces, so each of their characters is taken as a word.
pub fn stands_alone(c: Char) -> Bool {
  c is '\u{3040}'..='\u{30ff}' | '\u{3400}'..='\u{9fff}' | '\u{20000}'..='\u{3ffff}'
}

pub fn is_letter_at(chars: [Char], at: Int) -> Bool {
  claim if result { 0 <= at < chars.size and not chars[at].is_space() }
  claim if 0 <= at < chars.size and chars[at] is 'a'..='z' | 'A'..='Z' | '0'..='9' { result }

  0 <= at < chars.size and is_word_char_at(chars, at) and not stands_alone(chars[at])
}

// A formula's small characters count, as in "H₂O", "Ca²⁺" and "10⁻⁹". Raised digits may be a
// footnote's, so they count only with a sign at one end.
pub fn is_word_char_at(chars: [Char], at: Size) -> Bool {
  require at < chars.size

  if not is_raised(chars[at]) {
    return unicode.is_word_char(chars[at]) or chars[at] is '₀'..='₉'
  }

  before = chars[..at].find_last_where(c => not is_raised(c)) else -1
  after = at + (chars[at..].find_where(c => not is_raised(c)) else (chars.size - at))
  is_raised_sign(chars[before + 1]) or is_raised_sign(chars[after - 1])
}

fn is_hyphen(c: Char) -> Bool { c is '-' | '\u{ad}' | '\u{2010}' | '\u{2011}' }

// A hyphen that can be seen, a dash of any length or a minus sign.
pub fn is_dash(c: Char) -> Bool { c is '-' | '\u{2010}'..='\u{2015}' | '−' }

pub fn is_apostrophe(c: Char) -> Bool { c is '\'' | '’' | '‘' }

// Whether this is the punctuation inside a word such as "don't", "well-known", "U.S" or "1,000".
fn is_joiner_at(chars: [Char], at: Int) -> Bool {
  if not (is_letter_at(chars, at - 1) and is_letter_at(chars, at + 1)) { return false }
  c = chars[at]
  if c is ',' | ':' { return chars[at - 1].is_digit() and chars[at + 1].is_digit() }
  is_hyphen(c) or is_apostrophe(c) or c is '.' | '_' | '&' or unicode.is_default_ignorable(c)
}

// The white space around this place, if it follows a hyphen and has just one line break.
fn break_after_hyphen(chars: [Char], at: Int) -> Span? {
  claim if result is some(gap) {
    gap.from <= at < gap.to and is_hyphen_break(chars, gap.from, gap.to)
  }

  if not (0 <= at < chars.size and chars[at].is_space()) { return none }
  hyphen = try chars[..at].find_last_where(c => not c.is_space())
  to = at + (try chars[at..].find_where(c => not c.is_space()))
  is_break = is_hyphen(chars[hyphen]) and chars[hyphen + 1..to].count(c => c == '\n') == 1
  if is_break { Span { from: hyphen + 1, to } } else { none }
}

// Text that's copied from a PDF has words that a hyphen breaks over two lines.
fn is_broken_at(chars: [Char], at: Int) -> Bool {
  gap = break_after_hyphen(chars, at) else return false
  is_letter_at(chars, gap.from - 2)
    and is_letter_at(chars, gap.to)
    and not comes_before_item(chars, gap)
    and page_number_at(chars, gap.to) is none
}

// A run is some letters and digits, with the punctuation that joins them. It's one word, unless a
// footnote number ends it.
pub fn is_in_run(chars: [Char], at: Int) -> Bool {
  is_letter_at(chars, at)
    or is_joiner_at(chars, at)
    or is_broken_at(chars, at)
    or is_broken_at(chars, at + 1)
}

pub fn is_raised_digit(c: Char) -> Bool { c is '⁰' | '¹' | '²' | '³' | '⁴'..='⁹' }

fn is_raised_sign(c: Char) -> Bool { c is '⁺' | '⁻' }

pub fn is_raised(c: Char) -> Bool { is_raised_digit(c) or is_raised_sign(c) }

// The key of the word that ends here. In a range such as "p.12-p.14", each end is a word.
pub fn key_before(chars: [Char], end: Int) -> Text {
  var start = end
  while is_in_run(chars, start - 1) {
    if is_hyphen(chars[start - 1]) and chars[start - 2].is_digit() { break }
    start -= 1
  }

  key_of(Text.from_chars(chars[start..end]))
}

// The only white space that a word may have in it is where a line ends with a hyphen.
pub spec fn may_be_in_word(chars: [Char], at: Int) -> Bool {
  0 <= at < chars.size and (not chars[at].is_space() or is_in_hyphen_break(chars, at))
}

spec fn is_in_hyphen_break(chars: [Char], at: Int) -> Bool {
  opaque

  any from in 1..=at {
    any to in at + 1..chars.size { is_hyphen_break(chars, from, to) }
  }
}

spec fn is_hyphen_break(chars: [Char], from: Int, to: Int) -> Bool {
  opaque

  0 < from < to < chars.size
    and is_hyphen(chars[from - 1])
    and (every at in from..to { chars[at].is_space() })
    and chars[from..to].count(c => c == '\n') == 1
    and not chars[to].is_space()
}

// The form in which wording is compared. It ignores what a reader would, which is case, accents,
// hyphens, spacing, and the style of quotes and dashes.
pub fn key_of(text: Str) -> Text {
  // Most of a chapter is plain words and spaces, which are much quicker to do by hand.
  if text == " " { return "" }
  if text.bytes.all(c => c is 'a'..='z' | 'A'..='Z' | '0'..='9') { return text.lower_ascii() }

  var key = ""
  for c in text_search.fold(unicode.nfkc(text)).chars {
    if c.is_space() or is_hyphen(c) or is_dash(c) or unicode.is_default_ignorable(c) { continue }
    key.push_char(if is_apostrophe(c) { '\'' } else if c is '“' | '”' { '"' } else { c })
  }

  key
}

expect key_of("Sieyès’s") == "sieyes's"
expect key_of("Revo-\nlution") == "revolution"
expect key_of("AZaz09") == key_of("AZ az-09")
expect key_of("ﬁssion") == "fission"
expect key_of("ΟΔΟΣ") == key_of("οδος")
