// The open chapter's cards, and the one that's being worked on.
import ./card { cut_cards }
import ./library
import ./span { Span }

// One highlight, with the id of its card.
pub data Highlight { id: Int, span: Span }

pub live cards =
  cut_cards(library.source, library.sections, library.chapter.title, library.chapter.deck)

// The shortest come first, so that a highlight inside another can be seen and clicked.
pub live highlights = library.chapter.deck.groups
  .flat_map(group => group.highlights.map(span => Highlight { id: group.id, span }))
  .sorted_by(it => it.span.to - it.span.from)

pub var selected_id: Int? = none
pub live selected = @cards.first_where(card => card.group.id == @selected_id)
pub live selected_passages = @selected?.passages.map(passage => passage.span) else []

// While this is true, the next highlight or card that's picked joins the selected card.
pub var is_linking = false

// A word that was just tapped inside a longer highlight, and so could have a card of its own.
pub var inner_word: Span? = none

// A card that Undo brings back shouldn't still be waiting for a link.
task forget_missing_card {
  run while @selected is none

  deselect()
}

pub fn select(id: Int) {
  deselect()
  @selected_id = id
  Window.scroll_into_view("card-{id}")
}

pub fn deselect() {
  @selected_id = none
  @is_linking = false
  @inner_word = none
}

pub fn toggle_linking() { @is_linking = @selected is not none and not @is_linking }

// Selects a card, or links it into the selected one.
pub fn pick(id: Int, links: Bool = false) {
  if (links or @is_linking) and @selected?.group.id is some(target) {
    library.change_deck(deck => deck.link(target, id))
    select(target)
  } else {
    select(id)
  }
}

pub fn highlight(stroke: Span, links: Bool = false) {
  span = library.source.snap(stroke) else return
  target = if links or @is_linking { @selected?.group.id } else { none }
  var id = 0
  library.change_deck(deck => {
    id = deck.add(span)
    if target is some(card) { deck.link(card, id) }
  })

  select(target else id)
}

// Highlights one word. If it's highlighted already, each tap picks the next card that has it.
pub fn tap(word: Span, links: Bool = false) {
  var ids = List<Int>()
  for it in @highlights {
    if it.span.overlaps(word) { ids.push_unique(it.id) }
  }

  if ids.is_empty() { return highlight(word, links: links) }
  current = ids.find_where(id => id == @selected_id) else -1
  pick(ids[(current + 1) % ids.size], links: links)
  if @highlights.all(it => it.span != word) { @inner_word = library.source.snap(word) }
}

pub fn remove(id: Int) { library.change_deck(deck => deck.remove(id)) }
