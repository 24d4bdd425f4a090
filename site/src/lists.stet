// Finds the lists of pasted text.
import ./lines { Line }
import ./span { Span }

// An item's span begins with its marker.
pub data Item { marker: Span, span: Span }

// A marked line on its own is no list, since it may only be where "April 2." was wrapped.
pub data ItemList { items: List<Item> } where items.size >= 2

pub fn ItemList.span(self) -> Span { @items[0].span.through(@items[@items.size - 1].span) }

// How many lines belong to the item that begins with the first of these.
fn count_item_lines(lines: [Line]) -> Int {
  var count = 1
  while count < lines.size and lines[count].marker is none and lines[count - 1].runs_on {
    count += 1
  }

  count
}

pub fn lists_of(lines: [Line]) -> List<ItemList> {
  var lists = List<ItemList>(), at = 0
  while at < lines.size {
    var items = List<Item>()
    while lines.get(at)?.marker is some(marker) {
      at += count_item_lines(lines[at..])
      items.push(Item { marker, span: marker.through(lines[at - 1].span) })
    }

    if items.size >= 2 { lists.push(ItemList { items }) }
    at += 1
  }

  lists
}
