// Keeps a highlight from another section's copy of its sentence, by the headings that each is
// under. "Plant cells" and "Animal cells" may both list "Ribosomes", and a diff alone mixes those
// up.
import ../outline { Correction, sections_of }
import ../source { Source }
import ../span { Span, are_in_order }
import ../words { key_of }
import ./comparison { Comparison, keys_of }

part proofs/copies

// A section's heading, in the form in which wording is compared.
data Scope { span: Span, heading: Text }

// A text, with the headings that each of its segments is under.
pub type Outlined { pub readonly source: Source, scopes: List<Scope>, trails: List<List<Text>> }
  claim @trails == @source.segments.map(segment => headings_in(@scopes, segment))

pub fn Outlined.new(take source: Source, corrections: [Correction]) -> Outlined {
  claim result.source == source

  scopes = sections_of(source, corrections)
    .map(section => Scope { span: section.span, heading: key_of(section.name) })
  trails = trails_of(source.segments, scopes)
  Outlined { source, scopes, trails }
}

// The headings over the span's start, from the outermost in.
fn headings_in(scopes: [Scope], span: Span) -> List<Text> {
  scopes.filter(scope => scope.span.from <= span.from < scope.span.to).map(scope => scope.heading)
}

// A chapter may have thousands of headings, so this goes through them just once.
fn trails_of(segments: [Span], scopes: [Scope]) -> List<List<Text>> {
  proved require are_in_order(segments) and every later in 0..scopes.size {
    every earlier in 0..later { scopes[earlier].span.from <= scopes[later].span.from }
  }

  claim result == segments.map(segment => headings_in(scopes, segment))

  var trails = List<List<Text>>(), open = List<Scope>(), begun = 0
  spec var reached = -1
  for at, segment in segments {
    invariant 0 <= begun <= scopes.size and (at == segments.size or reached <= segments[at].from)
    invariant every i, scope in scopes { (i < begun) == (scope.span.from <= reached) }
    invariant open == scopes[..begun].filter(scope => reached < scope.span.to)
    invariant trails == segments[..at].map(it => headings_in(scopes, it))

    end = scopes.partition_point(scope => scope.span.from <= segment.from)
    proof still_open(scopes, begun, end, reached, segment.from)
    open = (open + scopes[begun..end]).filter(scope => segment.from < scope.span.to)
    trails.push(open.map(scope => scope.heading))
    begun = end
    spec reached = segment.from
  }

  trails
}

// The place is under other headings than the highlight was, which already had their own copy of its
// sentence. A copy is still a copy if it has another marker or footnote number.
pub spec fn is_anothers_copy(
  after: Outlined,
  place: Span,
  before: Outlined,
  highlight: Span,
) -> Bool {
  opaque

  theirs = headings_in(after.scopes, place)
  theirs != headings_in(before.scopes, highlight) and any own in before.source.sentences {
    own.overlaps(highlight) and any other in before.source.segments {
      headings_in(before.scopes, other) == theirs
        and keys_of(before.source.wording_of(other)) == keys_of(before.source.wording_of(own))
    }
  }
}

pub fn would_change_hands(after: Outlined, place: Span, before: Outlined, highlight: Span) -> Bool {
  claim result == is_anothers_copy(after, place, before, highlight)

  there = headings_in(after.scopes, place)
  there != headings_in(before.scopes, highlight) and before.source.sentences.any(own => {
    own.overlaps(highlight) and before.has_copy_under(there, keys_of(before.source.wording_of(own)))
  })
}

fn Outlined.has_copy_under(self, headings: [Text], words: [Text]) -> Bool {
  claim result == any other in @source.segments {
    headings_in(@scopes, other) == headings and keys_of(@source.wording_of(other)) == words
  }

  any at, other in @source.segments {
    @trails[at] == headings and keys_of(@source.wording_of(other)) == words
  }
}

// An edit that moves or cuts a section may also number the rest afresh, or change the headings that
// they're inside. So where no copy has just the same headings, less and less of them is compared.
table HeadingMatch | has_numbers: Bool | depth: Int {
  exact            | true              | 3
  names            | false             | 3
  inner_two        | false             | 2
  innermost        | false             | 1
}

// What a segment is known by. That's its number in the comparison, and as much of its headings as a
// copy in the other text shares. It has no `shared` if there's no such copy.
pub data Identity { number: Int, shared: HeadingMatch? = none, headings: List<Text> = [] }

fn without_numbers(heading: Str) -> Text {
  Text.from_chars(heading.char_list().filter(c => not c.is_digit() and c != '.'))
}

// How each segment looks by this match, if no stricter one has found it a copy.
fn seen_by(way: HeadingMatch, text: Outlined, identities: [Identity]) -> Map<Int, Identity> {
  var seen = Map<Int, Identity>()
  for at, identity in identities {
    if identity.shared is not none { continue }
    headings = text.trails[at].last_items(way.depth)
      .map(heading => if way.has_numbers { heading } else { without_numbers(heading) })
    seen[at] = Identity { number: identity.number, shared: way, headings }
  }

  seen
}

fn keep_shared(
  edit identities: List<Identity>,
  seen: Map<Int, Identity>,
  other: Map<Int, Identity>,
) {
  shared = Set.of(other.values())
  for at, identity in seen {
    if shared.has(identity) { identities[at] = identity }
  }
}

// The identities of the earlier text's segments and the later's. Only the right copies are equal.
pub fn tell_apart(
  comparison: Comparison,
  before: Outlined,
  after: Outlined,
) -> (List<Identity>, List<Identity>) {
  var earlier = comparison.earlier.numbers.map(number => Identity { number })
  var later = comparison.later.numbers.map(number => Identity { number })
  for way in HeadingMatch.all {
    (was, now) = (seen_by(way, before, earlier), seen_by(way, after, later))
    keep_shared(edit earlier, was, now)
    keep_shared(edit later, now, was)
  }

  (earlier, later)
}
