// What the student has chosen: her highlights, how they're linked, and their hints.
import json { Json }
import ./context { Margin }
import ./span { Span }

// The highlights that are blanked together on one card.
pub data Group { key id: Int, highlights: List<Span>, hint: Text = "", margin: Margin = Margin {} }
  where highlights.size > 0

pub Group is Json

pub type Deck { pub readonly groups: List<Group>, next_id: Int }
  claim every group in @groups { group.id < @next_id }
  // An id names just one card, so a change to one card can't land on another.
  claim have_distinct_ids(@groups)

pub Deck is Json

fn have_distinct_ids(groups: [Group]) -> Bool {
  every later in 0..groups.size {
    every earlier in 0..later { groups[earlier].id != groups[later].id }
  }
}

pub fn Deck.new() -> Deck { Deck { groups: [], next_id: 0 } }

pub spec fn Deck.has(self, highlight: Span) -> Bool {
  any group in @groups { group.highlights.has(highlight) }
}

pub spec fn Deck.group(self, id: Int) -> Group? { @groups.first_where(group => group.id == id) }

// Apart from the groups with these ids, the two decks have just the same groups.
spec fn Deck.differs_only_in(self, before: Deck, ids: [Int]) -> Bool {
  (every group in before.groups { ids.has(group.id) or @groups.has(group) })
    and every group in @groups { ids.has(group.id) or before.groups.has(group) }
}

spec fn Group.others(self, highlight: Span) -> [Span] {
  @highlights.filter(span => span != highlight)
}

fn Deck.position(self, id: Int) -> Int? { @groups.find_where(group => group.id == id) }

fn Deck.start_group(edit self, highlight: Span) -> ignorable Int {
  @groups.push(Group { id: @next_id, highlights: [highlight] })
  @next_id += 1
  @next_id - 1
}

// Returns the id of the highlight's group, which is a new one unless the deck already had it.
pub fn Deck.add(edit self, highlight: Span) -> Int {
  claim every span: Span { @has(span) == (span == highlight or (old self).has(span)) }
  claim if (old self).has(highlight) {
    self == old self and @group(result) is some(group) and group.highlights.has(highlight)
  } else {
    @groups == old @groups + [Group { id: result, highlights: [highlight] }]
  }

  existing = @groups.first_where(group => group.highlights.has(highlight))?.id
  existing else @start_group(highlight)
}

// Moves the highlights and the hint of the group `other` into the group `id`.
pub fn Deck.link(edit self, id: Int, other: Int) {
  claim every span: Span { @has(span) == (old self).has(span) }
  claim @differs_only_in(old self, [id, other])
  claim if id != other
      and (old self).group(id) is some(kept)
      and (old self).group(other) is some(gone) {
    @group(other) is none and @group(id) is some(linked) and linked.joins(kept, gone)
  } else {
    self == old self
  }

  (some(to), some(from)) = (@position(id), @position(other)) else return
  if to == from { return }
  @groups[to] = merged(@groups[to], @groups[from])
  @groups.remove(from)
}

// The group has the highlights and the hints of both, and says a hint only once if they share it.
spec fn Group.joins(self, kept: Group, other: Group) -> Bool {
  has_hints = if kept.hint.is_blank() {
    @hint == if other.hint.is_blank() { "" } else { other.hint }
  } else if other.hint.is_blank() or other.hint == kept.hint {
    @hint == kept.hint
  } else {
    @hint == "{kept.hint}; {other.hint}"
  }

  has_hints and @highlights == kept.highlights + other.highlights and @margin == kept.margin
}

fn merged(kept: Group, other: Group) -> Group {
  claim result.id == kept.id and result.joins(kept, other)

  var hints = [kept.hint, other.hint].filter(hint => not hint.is_blank())
  hints.dedup()
  Group { ..kept, highlights: kept.highlights + other.highlights, hint: hints.join("; ") }
}

// Gives one of a group's highlights a card of its own.
pub fn Deck.unlink(edit self, id: Int, highlight: Span) {
  claim every span: Span { @has(span) == (old self).has(span) }
  claim if (old self).group(id) is some(was)
      and was.highlights.has(highlight)
      and was.others(highlight).size > 0 {
    @group(id) == Group { ..was, highlights: was.others(highlight) }
      and @group(old @next_id) == Group { id: old @next_id, highlights: [highlight] }
      and @differs_only_in(old self, [id, old @next_id])
  } else {
    self == old self
  }

  at = @position(id) else return
  rest = @groups[at].highlights.filter(span => span != highlight)
  if rest.is_empty() or not @groups[at].highlights.has(highlight) { return }
  @groups[at].highlights = rest
  @start_group(highlight)
}

pub fn Deck.remove(edit self, id: Int) {
  claim @group(id) is none and @differs_only_in(old self, [id])

  @groups.retain(group => group.id != id)
}

// The group goes too, if this was its only highlight.
pub fn Deck.remove_highlight(edit self, id: Int, highlight: Span) {
  claim @differs_only_in(old self, [id])
  claim if (old self).group(id) is some(was) and was.others(highlight).size > 0 {
    @group(id) == Group { ..was, highlights: was.others(highlight) }
  } else {
    @group(id) is none
  }

  at = @position(id) else return
  rest = @groups[at].highlights.filter(span => span != highlight)
  if rest.is_empty() { @remove(id) } else { @groups[at].highlights = rest }
}

pub fn Deck.set_hint(edit self, id: Int, hint: Str) {
  claim @group(id) == (old self).group(id).map(was => Group { ..was, hint })
  claim @differs_only_in(old self, [id])

  if @position(id) is some(at) { @groups[at].hint = hint }
}

pub fn Deck.set_margin(edit self, id: Int, margin: Margin) {
  claim @group(id) == (old self).group(id).map(was => Group { ..was, margin })
  claim @differs_only_in(old self, [id])

  if @position(id) is some(at) { @groups[at].margin = margin }
}

pub fn Deck.count_highlights(self) -> Int { @groups.sum(group => group.highlights.size) }

// The deck with each highlight in a new place, less those that have none.
pub fn Deck.moved(self, new_place: fn(Span) -> Span?) -> Deck {
  claim every group in result.groups {
    any was in @groups {
      (group.id, group.hint, group.margin) == (was.id, was.hint, was.margin)
        and group.highlights == was.highlights.filter_map(span => new_place(span))
    }
  }

  claim every was in @groups {
    was.highlights.all(span => new_place(span) is none)
      or any group in result.groups { group.id == was.id }
  }

  var groups = List<Group>()
  for group in @groups {
    highlights = group.highlights.filter_map(span => new_place(span))
    if highlights.size > 0 { groups.push(Group { ..group, highlights }) }
  }

  Deck { groups, next_id: @next_id }
}
