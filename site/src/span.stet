import json { Json }

// A stretch of a text, counted in characters. It includes `from` and stops before `to`.
pub data Span { from: Size, to: Size } where from < to

pub Span is Json

pub fn Span.overlaps(self, other: Span) -> Bool {
  claim result == (max(@from, other.from) < min(@to, other.to))

  @from < other.to and other.from < @to
}

pub fn Span.covers(self, other: Span) -> Bool { @from <= other.from and other.to <= @to }

// The shortest span that covers both.
pub fn Span.through(self, other: Span) -> Span {
  Span { from: min(@from, other.from), to: max(@to, other.to) }
}

// Each span ends before the next begins, so none overlap.
pub spec fn are_in_order(spans: [Span]) -> Bool {
  every later in 0..spans.size {
    every earlier in 0..later { spans[earlier].to <= spans[later].from }
  }
}
