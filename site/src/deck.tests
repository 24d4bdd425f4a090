import json

fn at(from: Size) -> Span { Span { from, to: from + 1 } }

fn deck_of(starts: [Size]) -> Deck {
  var deck = Deck()
  for from in starts { _ = deck.add(at(from)) }
  deck
}

fn Deck.starts(self) -> List<List<Size>> {
  @groups.map(group => group.highlights.map(span => span.from))
}

test "highlighting the same words again makes no second card" {
  var deck = deck_of([3, 7])
  expect deck.add(at(3)) == 0
  expect deck.starts() == [[3], [7]]
}

test "linking keeps both hints, and unlinking makes a new card" {
  var deck = deck_of([3, 7, 9])
  deck.set_hint(0, "a place")
  deck.set_hint(2, "a year")
  deck.link(2, 0)
  expect deck.starts() == [[7], [9, 3]]
  deck.unlink(2, at(9))
  expect deck.starts() == [[7], [3], [9]]
  expect deck.groups.map(group => "{group.id} {group.hint}") == ["1 ", "2 a year; a place", "3 "]
}

test "linking a card to itself or to one that has gone changes nothing" {
  var deck = deck_of([3, 7])
  deck.link(0, each(0, 5))
  deck.unlink(0, at(3))
  expect deck == deck_of([3, 7])
}

test "a card goes with its last highlight" {
  var deck = deck_of([3, 7])
  deck.link(0, 1)
  deck.remove_highlight(0, at(3))
  expect deck.starts() == [[7]]
  deck.remove_highlight(0, at(7))
  expect deck.groups.is_empty()
}

test "linking says a shared hint once, and drops a blank one" {
  (first, second, joined) = each(("a", "a", "a"), (" ", "b", "b"), ("a", "", "a"), (" ", " ", ""))
  var deck = deck_of([3, 7])
  deck.set_hint(0, first)
  deck.set_hint(1, second)
  deck.link(0, 1)
  expect deck.groups.map(group => group.hint) == [joined]
}

fn saved_with_ids(first: Int, second: Int) -> Deck? {
  saved = `{"next_id":4,"groups":[{"id":A,"highlights":[{"from":3,"to":4}]},`
    + `{"id":B,"highlights":[{"from":7,"to":8}],"hint":"a year","margin":{"before":1,"after":0}}]}`
  json.try_decode<Deck>(saved.replace("A", "{first}").replace("B", "{second}"))
}

test "a saved deck is read, unless two of its cards share an id" {
  expect saved_with_ids(3, 1)?.starts() == [[3], [7]]
  expect saved_with_ids(1, 1) is none
}
