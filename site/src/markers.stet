// What a list's items are marked with.
import unicode
import ./span { Span }
import ./word_list { word_list }

const small_numerals = "i ii iii iv v vi vii viii ix x xi xii xiii xiv xv xvi xvii xviii xix xx"
const roman_numerals = [word_list(small_numerals), word_list(small_numerals.upper_ascii())]
const longest_marker = "(xviii)".size

pub type Kind = bullet(Char) | digits | letter(is_capital: Bool) | roman(is_capital: Bool)

// A bullet has an empty label. Only its list can tell whether a marker such as "A." is an initial,
// or whether the numeral "i" is really a letter.
pub data Marker { span: Span, kind: Kind, label: Text = "", may_be_initial: Bool = false }

// The last two are what Word's bullets become when they're copied.
pub fn is_bullet(c: Char) -> Bool {
  c is '•' | '◦' | '▪' | '*' | '-' | '–' | '●' | '○' | '■' | '□' | '◆' | '‣' | '►' | '➢' | '·'
    or c is '\u{f0b7}' | '\u{f0a7}'
}

fn is_cased(c: Char) -> Bool { unicode.is_lower(c) or unicode.is_upper(c) }

// It's none if these characters are no label.
fn kind_of(label: [Char]) -> Kind? {
  match label {
    ['0'..='9'] | ['0'..='9', '0'..='9'] => :digits
    [c, ..] if roman_numerals.any(it => it.has(Text.from_chars(label))) =>
      :roman(unicode.is_upper(c))
    [c] if is_cased(c) => :letter(unicode.is_upper(c))
    else => none
  }
}

// The marker that begins here, such as "•", "12.", "B)" or "(iv)", if white space follows it.
pub fn marker_at(chars: [Char], from: Size) -> Marker? {
  size = try chars[from..].first_items(longest_marker + 1).find_where(c => c.is_space())
  written = chars[from..from + size]
  label = match written {
    [bullet] if is_bullet(bullet) => {
      return Marker { span: Span { from, to: from + 1 }, kind: :bullet(bullet) }
    }
    ['(', .., ')'] => written[1..size - 1]
    [.., '.' | ')'] => written[..size - 1]
    else => return none
  }

  kind = try kind_of(label)
  may_be_initial = written is [letter, '.'] and unicode.is_upper(letter)
  Marker {
    span: Span { from, to: from + size },
    kind,
    label: Text.from_chars(label),
    may_be_initial,
  }
}

// Whether one label is the next after another. Both "j" and "ii" are after "i".
pub fn comes_after(later: Str, earlier: Str) -> Bool {
  if earlier.to_int() is some(number) { return later.to_int() == number + 1 }
  ((earlier.char_list(), later.char_list()) is ([letter], [next]) and Int(next) == Int(letter) + 1)
    or roman_numerals.any(
      numerals => numerals.find(earlier) is some(at) and numerals.get(at + 1) == later
    )
}

// A lone capital with a period is an initial, unless its list has the label just before or after.
pub fn Marker.is_initial_among(self, labels: Set<Text>) -> Bool {
  @may_be_initial
    and not labels.any(other => comes_after(other, @label) or comes_after(@label, other))
}

// A number, a lone letter or a Roman numeral, which may label a sentence even outside a list.
pub fn may_be_label(key: Str) -> Bool {
  key.size == 1 or key.bytes.all(c => c.is_digit() or c is '.' | ',' | 'i' | 'v' | 'x')
}

fn marker_of_line(line: [Char]) -> Marker? {
  marker_at(line, try line.find_where(c => not c.is_space()))
}

// The labels of the unbroken run of marked lines around this place, which are surely one list's.
fn labels_around(chars: [Char], at: Size) -> Set<Text> {
  var labels = Set<Text>(), above = chars[..at], below = chars[at..]
  while above.find_last('\n') is some(end) {
    start = above[..end].find_last('\n') else 0
    labels.add((marker_of_line(above[start..=end]) else break).label)
    above = above[..end]
  }

  while below.find('\n') is some(end) {
    below = below[end + 1..]
    labels.add((marker_of_line(below) else break).label)
  }

  labels
}

// Whether the line after this gap is an item, as against the "19." of a wrapped "COVID-19.". It is
// if it has a marker, and so does the line above, or the gap is more than a bare line break.
// Words are found before lists are, so a lone capital is judged by the marked lines around it.
pub fn comes_before_item(chars: [Char], gap: Span) -> Bool {
  marker = marker_at(chars, gap.to) else return false
  if marker.may_be_initial {
    return not marker.is_initial_among(labels_around(chars, gap.to))
  }

  start = chars[..gap.from].find_last('\n') else 0
  gap.to - gap.from > 1 or marker_of_line(chars[start..]) is not none
}
