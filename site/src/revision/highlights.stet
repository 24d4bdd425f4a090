// Carries a chapter's highlights over to an edited text.
import ../deck { Deck }
import ../source { Source }
import ../span { Span }
import ./comparison { Comparison, Places, keys_of, words_at }
import ./copies { Outlined, is_anothers_copy, tell_apart, would_change_hands }

// The words of a highlight's sentences, apart from its own.
fn words_around(source: Source, highlight: Span) -> List<Text> {
  source.sentences
    .filter(sentence => sentence.overlaps(highlight))
    .flat_map(sentence => source.wording_of(sentence))
    .filter(token => token.kind == :word and not token.span.overlaps(highlight))
    .map(token => token.key)
}

spec fn is_mostly_in(words: [Text], others: [Text]) -> Bool {
  words.is_empty() or 2 * words.count(word => others.has(word)) > words.size
}

spec fn is_much_like(was: [Text], now: [Text]) -> Bool {
  opaque

  if was.size <= now.size { is_mostly_in(was, now) } else { is_mostly_in(now, was) }
}

// The place has the highlight's words, and its sentence is much like the highlight's, but isn't
// another section's own copy of it.
spec fn may_take(after: Outlined, place: Span, before: Outlined, highlight: Span) -> Bool {
  (was, now) = (words_around(before.source, highlight), words_around(after.source, place))
  words_at(after.source, place) == words_at(before.source, highlight)
    and not is_anothers_copy(after, place, before, highlight)
    and is_much_like(was, now)
}

fn are_alike(was: [Text], now: [Text]) -> Bool {
  claim result == is_much_like(was, now)

  (shorter, longer) = if now.size < was.size { (now, Set.of(was)) } else { (was, Set.of(now)) }
  shorter.is_empty() or 2 * shorter.count(word => longer.has(word)) > shorter.size
}

// The places are only a proposal, since the diff isn't proved. Comparing the words decides.
fn follow(highlight: Span, before: Outlined, after: Outlined, places: Places) -> Span? {
  claim if result is some(place) { may_take(after, place, before, highlight) }

  tokens = before.source.tokens_in(highlight)
  first = try places.get((try tokens.first()).span.from)
  last = try places.get((try tokens.last()).span.from)
  moved = first.through(last)
  if keys_of(after.source.tokens_in(moved)) != keys_of(tokens) { return none }
  if would_change_hands(after, moved, before, highlight) { return none }
  (was, now) = (words_around(before.source, highlight), words_around(after.source, moved))
  if are_alike(was, now) { moved } else { none }
}

// Each card is one of the old ones, with its hint and its extra sentences, and each of its
// highlights is on the same words as one that it had, in much the same sentence.
pub spec fn has_the_same_words(
  deck: Deck,
  after: Outlined,
  old_deck: Deck,
  before: Outlined,
) -> Bool {
  every group in deck.groups {
    any was in old_deck.groups {
      (group.id, group.hint, group.margin) == (was.id, was.hint, was.margin)
        and group.highlights.size <= was.highlights.size
        and every place in group.highlights {
          any highlight in was.highlights { may_take(after, place, before, highlight) }
        }
    }
  }
}

pub fn deck_carried_over(deck: Deck, before: Outlined, after: Outlined) -> Deck {
  claim has_the_same_words(result, after, deck, before)

  comparison = Comparison(before.source, after.source)
  (was, now) = tell_apart(comparison, before, after)
  places = comparison.places_by(was, now)
  deck.moved(span => follow(span, before, after, places))
}
