// Puts the blanks in a passage or a hint. The brief's three rules are kept here.
import ./answer { Answer }
import ./span { Span }
import ./tokens { Token, text_of }

part proofs/cloze

// A `repeat` wasn't highlighted, and is hidden because it would give an answer away.
pub type Role = shown | answer | repeat

// Some words that show, or one blank. A piece has whole tokens, so it can't have half a word.
pub data Piece { role: Role, tokens: List<Token> }

pub fn Piece.text(self) -> Text { text_of(@tokens) }

// Some text with blanks in it.
pub type Cloze { pub readonly pieces: List<Piece> }
  // Each piece that shows runs from one blank to the next, so no wording can straddle two.
  claim every i in 1..@pieces.size { @pieces[i - 1].role != @pieces[i].role }

// The text with its blanks filled in.
pub spec fn Cloze.filled(self) -> [Token] { @pieces.flat_map(piece => piece.tokens) }

// None of the answers can be read in what shows.
pub spec fn Cloze.conceals(self, answers: [Answer]) -> Bool {
  every piece in @pieces {
    piece.role != :shown or every answer in answers {
      every at in 0..piece.tokens.size { not answer.stands_at(piece.tokens, at) }
    }
  }
}

// Nor can one be read there in disguise, as when it's spaced another way or is in a longer word.
pub spec fn Cloze.conceals_disguised(self, answers: [Answer]) -> Bool {
  every piece in @pieces {
    piece.role != :shown
      or every at in 0..piece.tokens.size { not opens_giveaway(piece.tokens, at, answers) }
  }
}

// The blanks to answer are just the tokens that a highlight touches, even by one letter.
pub spec fn Cloze.asks_for(self, highlights: [Span]) -> Bool {
  every piece in @pieces {
    every token in piece.tokens { (piece.role == :answer) == is_highlighted(token, highlights) }
  }
}

// Nothing else is hidden, unless it's among some words that would give an answer away.
pub spec fn Cloze.hides_only(self, answers: [Answer]) -> Bool { @hides_only_in(@filled(), answers) }

// The same, for a part of a longer text.
spec fn Cloze.hides_only_in(self, whole: [Token], answers: [Answer]) -> Bool {
  opaque

  every piece in @pieces {
    piece.role != :repeat or every token in piece.tokens { is_in_giveaway(token, whole, answers) }
  }
}

// Each token's role.
spec fn Cloze.roles(self) -> [Role] { @pieces.flat_map(piece => piece.roles()) }

spec fn Piece.roles(self) -> [Role] { @tokens.map(_ => @role) }

// A card's body has each of its passages, paired with the headings that come before it.
spec fn tokens_in(body: [(Cloze, Cloze)]) -> [Token] {
  body.flat_map(part => part.0.filled() + part.1.filled())
}

spec fn roles_in(body: [(Cloze, Cloze)]) -> [Role] {
  body.flat_map(part => part.0.roles() + part.1.roles())
}

// No answer begins at a token that shows, even one that runs on into a later heading or passage.
pub spec fn conceals_throughout(body: [(Cloze, Cloze)], answers: [Answer]) -> Bool {
  opaque

  every at, role in roles_in(body) { role != :shown or is_clear_at(tokens_in(body), at, answers) }
}

pub spec fn hides_only_throughout(body: [(Cloze, Cloze)], answers: [Answer]) -> Bool {
  opaque

  every part in body {
    part.0.hides_only_in(tokens_in(body), answers)
      and part.1.hides_only_in(tokens_in(body), answers)
  }
}

spec fn opens_giveaway(tokens: [Token], at: Int, answers: [Answer]) -> Bool {
  opaque

  0 <= at and any end in at + 1..=tokens.size { gives_any_away(tokens[at..end], answers) }
}

spec fn is_in_giveaway(token: Token, tokens: [Token], answers: [Answer]) -> Bool {
  opaque

  any from in 0..tokens.size {
    any to in from..=tokens.size {
      tokens[from..to].has(token) and gives_any_away(tokens[from..to], answers)
    }
  }
}

spec fn gives_any_away(words: [Token], answers: [Answer]) -> Bool {
  opaque

  any answer in answers { answer.is_given_away_by(words) }
}

pub fn Cloze.new(tokens: [Token], highlights: [Span], answers: [Answer]) -> Cloze {
  claim result.filled() == tokens
  claim result.conceals(answers)
  claim result.conceals_disguised(answers)
  claim result.asks_for(highlights)
  claim result.hides_only(answers)

  Repeats(tokens, answers).cloze(0, tokens.size, highlights)
}

// Cuts a card's body, from the tokens of each passage's headings and of the passage itself. It's
// searched as one text, since that's how it's read.
pub fn body_of(
  parts: [(List<Token>, List<Token>)],
  highlights: [Span],
  answers: [Answer],
) -> List<(Cloze, Cloze)> {
  claim result.size == parts.size
  claim every i, part in result { part.0.is_cut_from(parts[i].0, [], answers) }
  claim every i, part in result { part.1.is_cut_from(parts[i].1, highlights, answers) }
  claim conceals_throughout(result, answers) and hides_only_throughout(result, answers)

  whole = parts.flat_map(part => part.0 + part.1)
  repeats = Repeats(whole, answers)
  var body = List<(Cloze, Cloze)>(), start = 0
  for done, (headings, passage) in parts {
    invariant body.size == done and start == tokens_in(body).size and roles_in(body).size == start
    invariant tokens_in(body) == parts[..done].flat_map(part => part.0 + part.1)
    invariant every i, part in body {
      part.0.is_cut_from(parts[i].0, [], answers)
        and part.1.is_cut_from(parts[i].1, highlights, answers)
        and part.0.hides_only_in(whole, answers)
        and part.1.hides_only_in(whole, answers)
    }

    invariant every at, role in roles_in(body) { role != :shown or is_clear_at(whole, at, answers) }

    prove parts == parts[..done] + [(headings, passage)] + parts[done + 1..]
    prove whole
      == tokens_in(body) + headings + passage + parts[done + 1..].flat_map(part => part.0 + part.1)
    middle = start + headings.size
    end = middle + passage.size
    body.push((repeats.cloze(start, middle, []), repeats.cloze(middle, end, highlights)))
    start = end
  }

  body
}

spec fn Cloze.is_cut_from(self, tokens: [Token], highlights: [Span], answers: [Answer]) -> Bool {
  opaque

  @filled() == tokens
    and @asks_for(highlights)
    and @conceals(answers)
    and @conceals_disguised(answers)
}

pub fn Cloze.count_repeats(self) -> Int { @pieces.count(piece => piece.role == :repeat) }

fn is_highlighted(token: Token, highlights: [Span]) -> Bool {
  highlights.any(highlight => highlight.overlaps(token.span))
}

// How many tokens, beginning at this one, would give any of the answers away.
fn longest_giveaway(tokens: [Token], at: Size, answers: [Answer]) -> Size {
  require at < tokens.size
  claim every answer in answers {
    not answer.stands_at(tokens, at) or result >= answer.tokens.size
  }

  claim at + result <= tokens.size
  claim result == 0 or gives_any_away(tokens[at..at + result], answers)
  claim result > 0 or not opens_giveaway(tokens, at, answers)

  var longest: Size = 0
  for answer in answers { longest = max(longest, answer.giveaway_at(tokens, at)) }

  longest
}

// Which of a text's tokens are among some words that would give an answer away.
type Repeats { tokens: [Token], answers: [Answer], is_hidden: List<Bool> }
  claim @is_hidden.size == @tokens.size
  claim every at, token in @tokens {
    if @is_hidden[at] {
      is_in_giveaway(token, @tokens, @answers)
    } else {
      is_clear_at(@tokens, at, @answers)
    }
  }

fn Repeats.new(tokens: [Token], answers: [Answer]) -> Repeats {
  claim result.tokens == tokens and result.answers == answers

  var is_hidden = List<Bool>(), hidden_until = 0
  spec var hidden_from = 0
  for at, token in tokens {
    invariant 0 <= hidden_from <= at and hidden_until <= tokens.size
    invariant hidden_until <= at or gives_any_away(tokens[hidden_from..hidden_until], answers)

    end = at + longest_giveaway(tokens, at, answers)
    spec hidden_from = if end > hidden_until { at } else { hidden_from }
    hidden_until = max(hidden_until, end)

    // The giveaway that reaches furthest is the reason for hiding this token.
    prove if at < hidden_until { is_in_giveaway(token, tokens, answers) }

    is_hidden.push(at < hidden_until)
  }

  Repeats { tokens, answers, is_hidden }
}

// Puts the blanks in one part of the text.
fn Repeats.cloze(self, from: Int, to: Int, highlights: [Span]) -> Cloze {
  require 0 <= from <= to <= @tokens.size
  claim result.is_cut_from(@tokens[from..to], highlights, @answers)
  claim result.hides_only_in(@tokens, @answers)
  claim result.roles().size == to - from
  claim every at, role in result.roles() {
    role != :shown or is_clear_at(@tokens, from + at, @answers)
  }

  tokens = @tokens[from..to]
  roles = List<Role>.filled_by(tokens.size, at => if is_highlighted(tokens[at], highlights) {
    :answer
  } else if @is_hidden[from + at] {
    :repeat
  } else {
    :shown
  })

  prove every at, role in roles { role != :shown or is_clear_at(tokens, at, @answers) } by {
    if role == :shown { part_is_clear(tokens, at, @tokens, from, @answers) }
  }

  pieces = into_pieces(tokens, roles)
  prove every piece in pieces { piece.role != :shown or piece.is_clear_of(@answers) } by {
    shown_piece_is_clear(piece, tokens, roles, @answers)
  }

  Cloze { pieces }
}

// The piece is the tokens from `start` on, and they all have its role.
spec fn Piece.lies_at(self, start: Int, tokens: [Token], roles: [Role]) -> Bool {
  0 <= start <= tokens.size - @tokens.size
    and roles.size == tokens.size
    and every i, token in @tokens { token == tokens[start + i] and roles[start + i] == @role }
}

fn into_pieces(tokens: [Token], roles: [Role]) -> List<Piece> {
  require roles.size == tokens.size
  claim result.flat_map(piece => piece.tokens) == tokens
  claim result.flat_map(piece => piece.roles()) == roles
  claim every i in 1..result.size { result[i - 1].role != result[i].role }
  claim every piece in result {
    any at in 0..tokens.size { piece.lies_at(at, tokens, roles) }
  }

  var pieces = List<Piece>(), start = 0
  for end in 1..=tokens.size {
    invariant 0 <= start < end and (end <= tokens.size or start == tokens.size)
    invariant pieces.flat_map(piece => piece.tokens) == tokens[..start]
    invariant pieces.flat_map(piece => piece.roles()) == roles[..start]

    // The piece that's being gathered has just one role.
    invariant every at in start..min(end, tokens.size) { roles[at] == roles[start] }

    if end < tokens.size and roles[end] == roles[start] { continue }
    piece = Piece { role: roles[start], tokens: tokens[start..end] }
    prove piece.lies_at(start, tokens, roles) and piece.roles() == roles[start..end]
    pieces.push(piece)
    start = end
  }

  pieces
}
