// Compares two texts, to find where each word that survived an edit is now. Whole segments are
// paired first, or else a word could be taken for the same one in a sentence that was added or cut.
// None of the pairing is proved, so what it finds is only a proposal.
import diff
import ../source { Source }
import ../span { Span }
import ../tokens { Token }

// The span's words and symbols, in the form in which wording is compared.
pub spec fn words_at(source: Source, span: Span) -> [Text] {
  source.tokens_in(span).filter(token => token.kind != :space).map(token => token.key)
}

pub fn keys_of(tokens: [Token]) -> List<Text> {
  claim result == tokens.filter(token => token.kind != :space).map(token => token.key)

  var keys = List<Text>()
  for token in tokens {
    if token.kind != :space { keys.push(token.key) }
  }

  keys
}

// Each surviving word's or symbol's new span, by where it used to start.
pub type Places = Map<Size, Span>

// One text's segments, without their white space. Numbers are much quicker to compare than words,
// so each segment has one, which its copies in both texts share.
pub type Version { segments: List<List<Token>>, pub readonly numbers: List<Int> }

fn Version.new(source: Source, edit seen: Map<List<Text>, Int>) -> Version {
  segments = source.segments.map(it => source.tokens_in(it).filter(token => token.kind != :space))
  numbers = segments.map(tokens => {
    next = seen.size
    seen.get_or_insert(keys_of(tokens), next)
  })

  Version { segments, numbers }
}

pub type Comparison { pub readonly earlier: Version, pub readonly later: Version }

pub fn Comparison.new(before: Source, after: Source) -> Comparison {
  var seen = Map<List<Text>, Int>()
  earlier = Version(before, edit seen)
  Comparison { earlier, later: Version(after, edit seen) }
}

// Pairs the segments by their words alone.
pub fn Comparison.places(self) -> Places { @places_by(@earlier.numbers, @later.numbers) }

// Pairs the segments by what each is known by in `was` and `now`, which has to include its number.
pub fn Comparison.places_by<T: Key + Copy>(self, was: [T], now: [T]) -> Places {
  changes = diff.items(was, now)
  var moves = Map<Int, Int>()
  pair_moved(edit moves, changes, was, now)
  pair_moved(edit moves, changes, @earlier.numbers, @later.numbers)
  places_after(changes, moves, @earlier.segments, @later.segments)
}

// A diff has a moved sentence as one that's cut and one that's added. This pairs them again, apart
// from those that are paired already.
fn pair_moved<T: Key + Copy>(
  edit moves: Map<Int, Int>,
  changes: [diff.ItemChange],
  earlier: [T],
  later: [T],
) {
  arrivals = Set.of(moves.values())
  var added = Map<T, List<Int>>()
  for change in reverse changes {
    if change is :added(j) and not arrivals.has(j) { added.get_or_insert(later[j], []).push(j) }
  }

  for change in changes {
    if change is :removed(i) and not moves.has(i) and edit added.get(earlier[i]) is some(copies) {
      moves[i] = copies.pop() else continue
    }
  }
}

// The words of a segment that's kept or moved go with it. What's cut and added between two that are
// kept is compared word by word.
fn places_after(
  changes: [diff.ItemChange],
  moves: Map<Int, Int>,
  earlier: [List<Token>],
  later: [List<Token>],
) -> Places {
  arrivals = Set.of(moves.values())
  var places = Map<Size, Span>(), removed = List<Token>(), added = List<Token>()
  for i, j in moves { pair_words(edit places, earlier[i], later[j]) }
  for change in changes {
    match change {
      :removed(i) => if not moves.has(i) { removed += earlier[i] }
      :added(j) => if not arrivals.has(j) { added += later[j] }
      :same(i, j) => {
        pair_words(edit places, removed, added)
        removed.clear()
        added.clear()
        for at, token in earlier[i] { places[token.span.from] = later[j][at].span }
      }
    }
  }

  pair_words(edit places, removed, added)
  places
}

// Notes where each of the earlier words is among the later ones, if it's still there. Neither
// has any white space.
fn pair_words(edit places: Places, earlier: [Token], later: [Token]) {
  for change in diff.items(keys_of(earlier), keys_of(later)) {
    if change is :same(i, j) { places[earlier[i].span.from] = later[j].span }
  }
}
