// What the student has chosen: her highlights, how they're linked, and their hints.
import json { Json }
import ./context { Margin }
import ./span { Span }

// The highlights that are blanked together on one card.
pub data Group { key id: Int, highlights: List<Span>, hint: Text = "", margin: Margin = Margin {} }
  where highlights.size > 0

pub Group is Json

pub type Deck { pub readonly groups: List<Group>, next_id: Int }
  claim every group in @groups { group.id < @next_id }

pub Deck is Json

pub fn Deck.new() -> Deck { Deck { groups: [], next_id: 0 } }

pub spec fn Deck.has(self, highlight: Span) -> Bool {
  any group in @groups { group.highlights.has(highlight) }
}

fn Deck.position(self, id: Int) -> Int? { @groups.find_where(group => group.id == id) }

fn Deck.start_group(edit self, highlight: Span) -> ignorable Int {
  @groups.push(Group { id: @next_id, highlights: [highlight] })
  @next_id += 1
  @next_id - 1
}

// Returns the id of the highlight's group, which is a new one unless the deck already had it.
pub fn Deck.add(edit self, highlight: Span) -> Int {
  claim every span: Span { @has(span) == (span == highlight or (old self).has(span)) }

  existing = @groups.first_where(group => group.highlights.has(highlight))?.id
  existing else @start_group(highlight)
}

// Moves the highlights and the hint of the group `other` into the group `id`.
pub fn Deck.link(edit self, id: Int, other: Int) {
  claim every span: Span { @has(span) == (old self).has(span) }

  (some(to), some(from)) = (@position(id), @position(other)) else return
  if to == from { return }
  @groups[to] = merged(@groups[to], @groups[from])
  @groups.remove(from)
}

fn merged(kept: Group, other: Group) -> Group {
  var hints = [kept.hint, other.hint].filter(hint => not hint.is_blank())
  hints.dedup()
  Group { ..kept, highlights: kept.highlights + other.highlights, hint: hints.join("; ") }
}

// Gives one of a group's highlights a card of its own.
pub fn Deck.unlink(edit self, id: Int, highlight: Span) {
  claim every span: Span { @has(span) == (old self).has(span) }

  at = @position(id) else return
  rest = @groups[at].highlights.filter(span => span != highlight)
  if rest.is_empty() or not @groups[at].highlights.has(highlight) { return }
  @groups[at].highlights = rest
  @start_group(highlight)
}

pub fn Deck.remove(edit self, id: Int) { @groups.retain(group => group.id != id) }

// The group goes too, if this was its only highlight.
pub fn Deck.remove_highlight(edit self, id: Int, highlight: Span) {
  at = @position(id) else return
  rest = @groups[at].highlights.filter(span => span != highlight)
  if rest.is_empty() { @remove(id) } else { @groups[at].highlights = rest }
}

pub fn Deck.set_hint(edit self, id: Int, hint: Str) {
  if @position(id) is some(at) { @groups[at].hint = hint }
}

pub fn Deck.set_margin(edit self, id: Int, margin: Margin) {
  if @position(id) is some(at) { @groups[at].margin = margin }
}

pub fn Deck.count_highlights(self) -> Int { @groups.sum(group => group.highlights.size) }

// The deck with each highlight in a new place, less those that have none.
pub fn Deck.moved(self, new_place: fn(Span) -> Span?) -> Deck {
  var groups = List<Group>()
  for group in @groups {
    highlights = group.highlights.filter_map(span => new_place(span))
    if highlights.size > 0 { groups.push(Group { ..group, highlights }) }
  }

  Deck { groups, next_id: @next_id }
}
