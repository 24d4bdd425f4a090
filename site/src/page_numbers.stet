// Finds the page numbers that come along when text is copied from a book.
import ./span { Span }

const most_page_digits = 3

// The page number that begins here, which is a few digits that have a line to themselves.
pub fn page_number_at(chars: [Char], from: Size) -> Span? {
  require from <= chars.size
  claim if result is some(number) {
    number.from == from
      and number.to <= min(from + 3, chars.size)
      and chars[from..number.to].all(c => c.is_digit())
  }

  to = from + (chars[from..].find_where(c => not c.is_digit()) else (chars.size - from))
  is_page_number = 1 <= to - from <= most_page_digits
    and chars[..from].last_where(c => c == '\n' or not c.is_space()) is none | some('\n')
    and chars[to..].first_where(c => c == '\n' or not c.is_space()) is none | some('\n')
  if is_page_number { Span { from, to } } else { none }
}
