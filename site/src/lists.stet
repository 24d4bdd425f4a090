// Finds the lists of pasted text.
import ./lines { Line }
import ./span { Span }

// An item's span begins with its marker.
pub data Item { marker: Span, span: Span }

// A marked line on its own is no list, since it may only be where "April 2." was wrapped.
pub data ItemList { items: List<Item> } where items.size >= 2

pub fn ItemList.span(self) -> Span { @items[0].span.through(@items[@items.size - 1].span) }

// Whether the later line's marker is the next after the earlier one's, as "3." is after "2.".
fn counts_on(earlier: Line, later: Line) -> Bool {
  number_of(earlier) is some(number) and number_of(later) == number + 1
}

// A letter is numbered by its code, and a bullet has no number.
fn number_of(line: Line) -> Int? {
  marker = try line.marker
  label = try line.tokens.first_where(token => token.kind == :word and marker.covers(token.span))
  label.text.to_int() else Int(label.text.char_list()[0])
}

// Whether a line begins just under an item's first word.
fn hangs_under(first: Line, marker: Span, line: Line) -> Bool {
  word = first.tokens.first_where(token => token.span.from > marker.to) else return false
  line.indent == first.indent + word.span.from - marker.from
}

// How many lines belong to the item that begins with the first of these.
fn count_item_lines(lines: [Line], marker: Span) -> Int {
  // After an unclear ending, the lines are the item's only if the numbering goes on below them.
  var first_unclear: Int? = none
  for at in 1..lines.size {
    (above, line) = (lines[at - 1], lines[at])
    if counts_on(lines[0], line) { return at }
    if line.marker is not none or above.ending == :before_blank { return first_unclear else at }
    if above.ending == :wrapped or above.span == marker or hangs_under(lines[0], marker, line) {
      continue
    }

    if above.ending == :finished { return first_unclear else at }
    if first_unclear is none { first_unclear = at }
  }

  first_unclear else lines.size
}

pub fn lists_of(lines: [Line]) -> List<ItemList> {
  var lists = List<ItemList>(), at = 0
  while at < lines.size {
    var items = List<Item>()
    while lines.get(at)?.marker is some(marker) {
      at += count_item_lines(lines[at..], marker)
      items.push(Item { marker, span: marker.through(lines[at - 1].span) })
    }

    if items.size >= 2 { lists.push(ItemList { items }) }
    at += 1
  }

  lists
}
