// Finds the lists of pasted text.
import ./lines { Line, are_lines_in_order, has_whole_lines }
import ./markers { Marker, comes_after }
import ./nesting { Nesting }
import ./span { Span }

// An item's span begins with its marker. Its parents are the items that it's inside, all the way
// out.
pub data Item { marker: Marker, span: Span, parents: List<Span> }

// A marked line on its own is no list, since it may only be where "April 2." was wrapped.
pub data ItemList { items: List<Item> } where items.size >= 2

pub fn ItemList.span(self) -> Span { @items[0].span.through(@items[@items.size - 1].span) }

// Each item ends before the next begins.
pub spec fn are_items_in_order(items: [Item]) -> Bool {
  every later in 0..items.size {
    every earlier in 0..later { items[earlier].span.to <= items[later].span.from }
  }
}

// No list overlaps another, and no item does.
pub spec fn are_lists_in_order(lists: [ItemList]) -> Bool {
  (every list in lists { are_items_in_order(list.items) }) and every later in 0..lists.size {
    every earlier in 0..later { lists[earlier].span().to <= lists[later].span().from }
  }
}

// Whether the later line's marker is the next after the earlier one's, as "3." is after "2.".
fn counts_on(earlier: Line, later: Line) -> Bool {
  (earlier.marker, later.marker) is (some(first), some(next))
    and comes_after(next.label, first.label)
}

// Whether a line begins just under an item's first word.
fn hangs_under(first: Line, marker: Span, line: Line) -> Bool {
  word = first.tokens.first_where(token => token.span.from > marker.to) else return false
  line.indent == first.indent + word.span.from - marker.from
}

// How many lines belong to the item that begins with the first of these.
fn count_item_lines(lines: [Line], marker: Span) -> Int {
  proved require lines.size > 0
  claim 1 <= result <= lines.size

  // After an unclear ending, the lines are the item's only if the numbering goes on below them.
  var first_unclear: Int? = none
  for at in 1..lines.size {
    (above, line) = (lines[at - 1], lines[at])
    if counts_on(lines[0], line) { return at }
    if line.marker is not none or above.ending == :before_blank { return first_unclear else at }
    if above.ending == :wrapped or above.span == marker or hangs_under(lines[0], marker, line) {
      continue
    }

    if above.ending == :finished { return first_unclear else at }
    if first_unclear is none { first_unclear = at }
  }

  first_unclear else lines.size
}

// Each item is some whole lines, and no line falls between two items.
pub spec fn ItemList.is_made_of(self, lines: [Line]) -> Bool {
  opaque

  (every item in @items { has_whole_lines(item.span, lines) }) and every line in lines {
    not @span().overlaps(line.span) or any item in @items { item.span.covers(line.span) }
  }
}

// The items that follow one another from this line on, and the position of the line after them.
fn items_from(lines: [Line], start: Size) -> (List<Item>, Size) {
  proved require are_lines_in_order(lines) and start < lines.size
  spec items = result.0
  spec end = result.1
  claim start <= end <= lines.size and are_items_in_order(items)
  claim every item in items { has_whole_lines(item.span, lines) }
  claim every item in items {
    start < end
      and lines[start].span.from <= item.span.from
      and item.span.to <= lines[end - 1].span.to
  }

  claim every i in start..end {
    any item in items { item.span.covers(lines[i].span) }
  }

  var found = List<Item>(), nesting = Nesting(), at = start
  while lines.get(at)?.marker is some(marker) {
    invariant every item in found {
      start < at
        and lines[start].span.from <= item.span.from
        and item.span.to <= lines[at - 1].span.to
    }

    first = lines[at]
    at += count_item_lines(lines[at..], marker.span)
    span = first.span.through(lines[at - 1].span)
    found.push(Item { marker, span, parents: nesting.add(span, marker, first.indent_width) })
  }

  (found, at)
}

// The lists that there would be, if every marker were a true one.
fn marked_lists(lines: [Line]) -> List<ItemList> {
  proved require are_lines_in_order(lines)
  claim are_lists_in_order(result)
  claim every list in result { list.is_made_of(lines) }

  var lists = List<ItemList>(), at = 0
  while at < lines.size {
    invariant at >= lines.size or every list in lists { list.span().to <= lines[at].span.from }

    (items, end) = items_from(lines, at)
    if items.size >= 2 { lists.push(ItemList { items }) }
    at = end + 1
  }

  lists
}

// Where these markers begin, apart from any that the others show to be initials.
fn starts_of_true_markers(markers: [Marker]) -> List<Size> {
  labels = Set.of(markers.map(marker => marker.label))
  markers.filter(marker => not marker.is_initial_among(labels)).map(marker => marker.span.from)
}

// Unmarks each line that opens with an initial, if the lists have these markers. Returns whether
// there was any.
fn unmark_initials(edit lines: List<Line>, lists: [List<Marker>]) -> Bool {
  claim lines.size == old lines.size
  claim every at, line in lines { line.span == (old lines)[at].span }

  starts = Set.of(lists.flat_map(markers => starts_of_true_markers(markers)))
  var has_found = false
  for edit line in lines {
    if line.marker?.may_be_initial == true and not starts.has(line.span.from) {
      line.marker = none
      has_found = true
    }
  }

  has_found
}

// Whether "B." is a marker depends on its list, and where that list ends depends on its markers. So
// this begins by taking the whole text for one list, and goes on until no more initials turn up.
pub fn lists_of(lines: [Line]) -> List<ItemList> {
  proved require are_lines_in_order(lines)
  claim are_lists_in_order(result)
  claim every list in result { list.is_made_of(lines) }

  var marked = lines.list()
  _ = unmark_initials(edit marked, [lines.filter_map(line => line.marker)])
  loop {
    lists = marked_lists(marked)
    markers = lists.map(list => list.items.map(item => item.marker))
    if not unmark_initials(edit marked, markers) { return lists }
  }
}
