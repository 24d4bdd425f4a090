// Carries a chapter's highlights and corrections over to an edited text.
import diff
import ./chapter { Chapter }
import ./copies { Identity, Outlined, is_anothers_copy, tell_apart, would_change_hands }
import ./deck { Deck }
import ./outline { Correction }
import ./source { Source }
import ./span { Span }
import ./tokens { Token }
import ./twins { surviving_paragraphs }

fn without_spaces(tokens: [Token]) -> List<Token> { tokens.filter(token => token.kind != :space) }

fn keys_of(tokens: [Token]) -> List<Text> { tokens.map(token => token.key) }

// Notes where each of the earlier words is among the later ones, if it's still there.
fn pair_words(edit places: Map<Size, Span>, earlier: [Token], later: [Token]) {
  for change in diff.items(keys_of(earlier), keys_of(later)) {
    if change is :same(i, j) { places[earlier[i].span.from] = later[j].span }
  }
}

// A diff has a moved sentence as one that's cut and one that's added. This pairs them again, apart
// from those that are paired already.
fn pair_moved<T: Key + Copy>(
  edit moves: Map<Int, Int>,
  changes: [diff.ItemChange],
  earlier: fn(Int) -> T,
  later: fn(Int) -> T,
) {
  arrivals = Set.of(moves.values())
  var added = Map<T, List<Int>>()
  for change in reverse changes {
    if change is :added(j) and not arrivals.has(j) { added.get_or_insert(later(j), []).push(j) }
  }

  for change in changes {
    if change is :removed(i) and not moves.has(i) and edit added.get(earlier(i)) is some(twins) {
      moves[i] = twins.pop() else continue
    }
  }
}

fn segments_of(source: Source) -> List<List<Token>> {
  source.segments.map(sentence => without_spaces(source.tokens_in(sentence)))
}

// Numbers are much quicker to compare than words, so each wording gets one.
fn identities_of(segments: [List<Token>], edit numbers: Map<List<Text>, Int>) -> List<Identity> {
  segments.map(tokens => {
    next = numbers.size
    Identity { words: numbers.get_or_insert(keys_of(tokens), next) }
  })
}

// Where each word or symbol that survived the edit is now, by where it used to start. Whole
// sentences are paired first, or else a word could be taken for its twin in a sentence that was
// added or cut. `refine` may add to what a sentence is known by, which is at first just its words.
fn surviving_tokens(
  before: Source,
  after: Source,
  refine: fn(edit List<Identity>, edit List<Identity>),
) -> Map<Size, Span> {
  (earlier, later) = (segments_of(before), segments_of(after))
  var numbers = Map<List<Text>, Int>()
  var was = identities_of(earlier, edit numbers), now = identities_of(later, edit numbers)
  refine(edit was, edit now)
  changes = diff.items(was, now)
  var moves = Map<Int, Int>()
  pair_moved(edit moves, changes, i => was[i], j => now[j])
  pair_moved(edit moves, changes, i => was[i].words, j => now[j].words)
  arrivals = Set.of(moves.values())

  var places = Map<Size, Span>(), removed = List<Token>(), added = List<Token>()
  for i, j in moves { pair_words(edit places, earlier[i], later[j]) }
  for change in changes {
    match change {
      :removed(i) => if not moves.has(i) { removed += earlier[i] }
      :added(j) => if not arrivals.has(j) { added += later[j] }
      :same(i, j) => {
        pair_words(edit places, removed, added)
        removed.clear()
        added.clear()
        for at, token in earlier[i] { places[token.span.from] = later[j][at].span }
      }
    }
  }

  pair_words(edit places, removed, added)
  places
}

// The span's words and symbols, in the form in which wording is compared.
spec fn words_at(source: Source, span: Span) -> [Text] {
  source.tokens_in(span).filter(token => token.kind != :space).map(token => token.key)
}

pub fn wording(source: Source, span: Span) -> List<Text> {
  claim result == words_at(source, span)

  keys_of(without_spaces(source.tokens_in(span)))
}

// The words of a highlight's sentences, apart from its own.
fn words_around(source: Source, highlight: Span) -> List<Text> {
  source.sentences
    .filter(sentence => sentence.overlaps(highlight))
    .flat_map(sentence => source.wording_of(sentence))
    .filter(token => token.kind == :word and not token.span.overlaps(highlight))
    .map(token => token.key)
}

spec fn is_mostly_in(words: [Text], others: [Text]) -> Bool {
  words.is_empty() or 2 * words.count(word => others.has(word)) > words.size
}

spec fn is_much_like(was: [Text], now: [Text]) -> Bool {
  opaque

  if was.size <= now.size { is_mostly_in(was, now) } else { is_mostly_in(now, was) }
}

// The place has the highlight's words, and its sentence is much like the highlight's, but isn't
// another section's own copy of it.
spec fn may_take(after: Outlined, place: Span, before: Outlined, highlight: Span) -> Bool {
  (was, now) = (words_around(before.source, highlight), words_around(after.source, place))
  words_at(after.source, place) == words_at(before.source, highlight)
    and not is_anothers_copy(after, place, before, highlight)
    and is_much_like(was, now)
}

fn are_alike(was: [Text], now: [Text]) -> Bool {
  claim result == is_much_like(was, now)

  (shorter, longer) = if now.size < was.size { (now, Set.of(was)) } else { (was, Set.of(now)) }
  shorter.is_empty() or 2 * shorter.count(word => longer.has(word)) > shorter.size
}

// The places are only a proposal, since the diff isn't proved. Comparing the words decides.
fn follow(highlight: Span, before: Outlined, after: Outlined, places: Map<Size, Span>) -> Span? {
  claim if result is some(place) { may_take(after, place, before, highlight) }

  tokens = before.source.tokens_in(highlight)
  first = try places.get((try tokens.first()).span.from)
  last = try places.get((try tokens.last()).span.from)
  moved = first.through(last)
  if wording(after.source, moved) != wording(before.source, highlight) { return none }
  if would_change_hands(after, moved, before, highlight) { return none }
  (was, now) = (words_around(before.source, highlight), words_around(after.source, moved))
  if are_alike(was, now) { moved } else { none }
}

// Each card is one of the old ones, with its hint and its extra sentences, and each of its
// highlights is on the same words as one that it had, in much the same sentence.
spec fn has_the_same_words(deck: Deck, after: Outlined, old_deck: Deck, before: Outlined) -> Bool {
  every group in deck.groups {
    any was in old_deck.groups {
      (group.id, group.hint, group.margin) == (was.id, was.hint, was.margin)
        and group.highlights.size <= was.highlights.size
        and every place in group.highlights {
          any highlight in was.highlights { may_take(after, place, before, highlight) }
        }
    }
  }
}

fn carried_over(deck: Deck, before: Outlined, after: Outlined) -> Deck {
  claim has_the_same_words(result, after, deck, before)

  places = surviving_tokens(
    before.source,
    after.source,
    (was, now) => tell_apart(edit was, before, edit now, after),
  )
  deck.moved(span => follow(span, before, after, places))
}

// Each correction is one of the old ones, and is on the same words.
spec fn corrects_the_same_words(
  corrections: [Correction],
  after: Source,
  old_corrections: [Correction],
  before: Source,
) -> Bool {
  every now in corrections {
    any was in old_corrections {
      now.level == was.level and words_at(after, now.paragraph) == words_at(before, was.paragraph)
    }
  }
}

fn corrections_carried_over(
  corrections: [Correction],
  before: Source,
  after: Source,
) -> List<Correction> {
  claim corrects_the_same_words(result, after, corrections, before)

  if corrections.is_empty() { return [] }

  // The headings can't help here, since they depend on the corrections.
  places = surviving_tokens(before, after, (_, _) => {})
  paragraphs = surviving_paragraphs(before, after, places)
  corrections.filter_map(was => {
    paragraph = try paragraphs.get(was.paragraph)
    if wording(after, paragraph) != wording(before, was.paragraph) { return none }
    Correction { paragraph, level: was.level }
  })
}

// A highlight stays on its words and under its headings. It's dropped if those words have changed,
// its sentence is rewritten, or all that's left of that is another section's copy.
// A correction stays with its paragraph, unless that has changed its words.
pub fn revised(chapter: Chapter, title: Str, text: Str) -> Chapter {
  claim result.title == title and result.text == text
  claim if text == chapter.text {
    result.deck == chapter.deck and result.corrections == chapter.corrections
  } else {
    has_the_same_words(
      result.deck,
      Outlined(Source(text), result.corrections),
      chapter.deck,
      Outlined(Source(chapter.text), chapter.corrections),
    )
      and corrects_the_same_words(
        result.corrections,
        Source(text),
        chapter.corrections,
        Source(chapter.text),
      )
  }

  if text == chapter.text { return Chapter { ..chapter, title } }
  (before, after) = (Source(chapter.text), Source(text))
  corrections = corrections_carried_over(chapter.corrections, before, after)
  deck =
    carried_over(chapter.deck, Outlined(before, chapter.corrections), Outlined(after, corrections))
  Chapter { title, text, deck, corrections }
}
