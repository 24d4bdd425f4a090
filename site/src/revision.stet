// Carries a chapter's highlights over to an edited text.
import diff
import ./chapter { Chapter }
import ./source { Source }
import ./span { Span }
import ./tokens { Token }

fn without_spaces(tokens: [Token]) -> List<Token> { tokens.filter(token => token.kind != :space) }

fn keys_of(tokens: [Token]) -> List<Text> { tokens.map(token => token.key) }

// Notes where each of the earlier words is among the later ones, if it's still there.
fn pair_words(edit places: Map<Size, Span>, earlier: [Token], later: [Token]) {
  for change in diff.items(keys_of(earlier), keys_of(later)) {
    if change is :same(i, j) { places[earlier[i].span.from] = later[j].span }
  }
}

// Where each word or symbol that survived the edit is now, by where it used to start. Whole
// sentences are paired first, or else a word could be taken for its twin in a sentence that was
// added or cut.
fn surviving_tokens(before: Source, after: Source) -> Map<Size, Span> {
  earlier = before.sentences.map(sentence => without_spaces(before.tokens_in(sentence)))
  later = after.sentences.map(sentence => without_spaces(after.tokens_in(sentence)))
  var places = Map<Size, Span>(), removed = List<Token>(), added = List<Token>()
  for change in diff.items(earlier.map(keys_of), later.map(keys_of)) {
    match change {
      :removed(i) => removed += earlier[i]
      :added(j) => added += later[j]
      :same(i, j) => {
        pair_words(edit places, removed, added)
        removed.clear()
        added.clear()
        for at, token in earlier[i] { places[token.span.from] = later[j][at].span }
      }
    }
  }

  pair_words(edit places, removed, added)
  places
}

fn wording(source: Source, span: Span) -> Text {
  source.tokens_in(span).map(token => token.key).join("")
}

fn follow(highlight: Span, before: Source, after: Source, places: Map<Size, Span>) -> Span? {
  tokens = before.tokens_in(highlight)
  first = try places.get((try tokens.first()).span.from)
  last = try places.get((try tokens.last()).span.from)
  moved = first.through(last)
  if wording(after, moved) == wording(before, highlight) { moved } else { none }
}

// A highlight stays on its words, and is dropped if they've changed.
pub fn revised(chapter: Chapter, title: Str, text: Str) -> Chapter {
  (before, after) = (Source(chapter.text), Source(text))
  places = surviving_tokens(before, after)
  Chapter { title, text, deck: chapter.deck.moved(span => follow(span, before, after, places)) }
}
