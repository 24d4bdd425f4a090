// The open chapter's cards, and the one that's being worked on.
import ./card { cut_cards }
import ./library
import ./span { Span }

// One highlight, with the id of its card.
pub data Mark { id: Int, span: Span }

pub live cards = cut_cards(library.source, library.chapter.title, library.chapter.deck)

// The shortest come first, so that a highlight inside another can be seen and clicked.
pub live marks = library.chapter.deck.groups
  .flat_map(group => group.highlights.map(span => Mark { id: group.id, span }))
  .sorted_by(mark => mark.span.to - mark.span.from)

pub var selected_id: Int? = none
pub live selected = @cards.first_where(card => card.group.id == @selected_id)
pub live selected_passages = @selected?.passages.map(passage => passage.span) else []

pub fn select(id: Int) {
  @selected_id = id
  Window.scroll_into_view("card-{id}")
}

pub fn deselect() { @selected_id = none }

pub fn highlight(stroke: Span) {
  span = library.source.snap(stroke) else return
  var id = 0
  library.change_deck(deck => id = deck.add(span))
  select(id)
}

// Highlights one word. If it's highlighted already, each tap selects the next card that has it.
pub fn tap(word: Span) {
  var ids = List<Int>()
  for mark in @marks {
    if mark.span.overlaps(word) { ids.push_unique(mark.id) }
  }

  if ids.is_empty() { return highlight(word) }
  current = ids.find_where(id => id == @selected_id) else -1
  select(ids[(current + 1) % ids.size])
}

pub fn remove(id: Int) { library.change_deck(deck => deck.remove(id)) }
