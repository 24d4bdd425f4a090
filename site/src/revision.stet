// Carries a chapter's highlights over to an edited text.
import diff
import ./chapter { Chapter }
import ./source { Source }
import ./span { Span }

// Where each word or symbol that survived the edit is now, by where it used to start.
fn surviving_tokens(before: Source, after: Source) -> Map<Size, Span> {
  earlier = before.tokens.filter(token => token.kind != :space)
  later = after.tokens.filter(token => token.kind != :space)
  var places = Map<Size, Span>()
  for change in diff.items(earlier.map(token => token.key), later.map(token => token.key)) {
    if change is :same(i, j) { places[earlier[i].span.from] = later[j].span }
  }

  places
}

fn wording(source: Source, span: Span) -> Text {
  source.tokens_in(span).map(token => token.key).join("")
}

fn follow(highlight: Span, before: Source, after: Source, places: Map<Size, Span>) -> Span? {
  tokens = before.tokens_in(highlight)
  first = try places.get((try tokens.first()).span.from)
  last = try places.get((try tokens.last()).span.from)
  moved = first.through(last)
  if wording(after, moved) == wording(before, highlight) { moved } else { none }
}

// A highlight stays on its words, and is dropped if they've changed.
pub fn revised(chapter: Chapter, title: Str, text: Str) -> Chapter {
  (before, after) = (Source(chapter.text), Source(text))
  places = surviving_tokens(before, after)
  Chapter { title, text, deck: chapter.deck.moved(span => follow(span, before, after, places)) }
}
