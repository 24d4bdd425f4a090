// Puts the blanks in some text: one to answer for each highlight, and one to hide each repeat.
// Every word on a card's front goes through here, from its title to its printed label.
import ./answer { Answer }
import ./span { Span }
import ./tokens { Token, text_of }

part proofs/cloze

// A `repeat` wasn't highlighted, and is hidden because it would give an answer away.
pub type Role = shown | answer | repeat

// Some words that show, or one blank. A piece has whole tokens, so it can't have half a word.
pub data Piece { role: Role, tokens: List<Token> }

pub fn Piece.text(self) -> Text { text_of(@tokens) }

// Some text with blanks in it.
pub type Cloze { pub readonly pieces: List<Piece> }
  // Each piece that shows runs from one blank to the next, so no wording can straddle two.
  claim every i in 1..@pieces.size { @pieces[i - 1].role != @pieces[i].role }

// The text with its blanks filled in.
pub spec fn Cloze.filled(self) -> [Token] { tokens_in(@pieces) }

pub spec fn tokens_in(pieces: [Piece]) -> [Token] { pieces.flat_map(piece => piece.tokens) }

// Each token's role.
spec fn roles_in(pieces: [Piece]) -> [Role] { pieces.flat_map(piece => piece.roles()) }

spec fn Piece.roles(self) -> [Role] { @tokens.map(_ => @role) }

// The blanks to answer are just the tokens that a highlight touches, even by one letter.
pub spec fn Cloze.asks_for(self, highlights: [Span]) -> Bool {
  every piece in @pieces {
    every token in piece.tokens { (piece.role == :answer) == is_highlighted(token, highlights) }
  }
}

// Read as one text, the pieces show no answer, and hide no word that gives nothing away.
pub spec fn hides_just_the_answers(pieces: [Piece], answers: [Answer]) -> Bool {
  hides_just_the_answers_in(pieces, tokens_in(pieces), 0, answers)
}

// The same, for the part of a longer text that begins at `start`. An answer may not begin at a
// token that shows, even if the rest of it is blanked or comes after the part.
pub spec fn hides_just_the_answers_in(
  pieces: [Piece],
  whole: [Token],
  start: Int,
  answers: [Answer],
) -> Bool {
  opaque

  (every at, role in roles_in(pieces) { role != :shown or is_clear_at(whole, start + at, answers) })
    and every piece in pieces {
      piece.role != :repeat or every token in piece.tokens { is_in_giveaway(token, whole, answers) }
    }
}

// No answer begins here word for word, or in disguise, as when it's spaced another way or is in a
// longer word.
spec fn is_clear_at(tokens: [Token], at: Int, answers: [Answer]) -> Bool {
  (every answer in answers { not answer.stands_at(tokens, at) })
    and not opens_giveaway(tokens, at, answers)
}

spec fn opens_giveaway(tokens: [Token], at: Int, answers: [Answer]) -> Bool {
  opaque

  0 <= at and any end in at + 1..=tokens.size { gives_any_away(tokens[at..end], answers) }
}

spec fn is_in_giveaway(token: Token, tokens: [Token], answers: [Answer]) -> Bool {
  opaque

  any from in 0..tokens.size {
    any to in from..=tokens.size {
      tokens[from..to].has(token) and gives_any_away(tokens[from..to], answers)
    }
  }
}

spec fn gives_any_away(words: [Token], answers: [Answer]) -> Bool {
  opaque

  any answer in answers { answer.is_given_away_by(words) }
}

pub fn Cloze.new(tokens: [Token], highlights: [Span], answers: [Answer]) -> Cloze {
  claim result.filled() == tokens and result.asks_for(highlights)
  claim hides_just_the_answers(result.pieces, answers)

  Repeats(tokens, answers).cloze(0, tokens.size, highlights)
}

pub fn Cloze.count_repeats(self) -> Int { @pieces.count(piece => piece.role == :repeat) }

fn is_highlighted(token: Token, highlights: [Span]) -> Bool {
  highlights.any(highlight => highlight.overlaps(token.span))
}

// How many tokens, beginning at this one, would give any of the answers away.
fn longest_giveaway(tokens: [Token], at: Size, answers: [Answer]) -> Size {
  require at < tokens.size
  claim every answer in answers {
    not answer.stands_at(tokens, at) or result >= answer.tokens.size
  }

  claim at + result <= tokens.size
  claim result == 0 or gives_any_away(tokens[at..at + result], answers)
  claim result > 0 or not opens_giveaway(tokens, at, answers)

  var longest: Size = 0
  for answer in answers { longest = max(longest, answer.giveaway_at(tokens, at)) }

  longest
}

// Which of a text's tokens are among some words that would give an answer away.
pub type Repeats {
  pub readonly tokens: [Token],
  pub readonly answers: [Answer],
  is_hidden: List<Bool>,
}
  claim @is_hidden.size == @tokens.size
  claim every at, token in @tokens {
    if @is_hidden[at] {
      is_in_giveaway(token, @tokens, @answers)
    } else {
      is_clear_at(@tokens, at, @answers)
    }
  }

pub fn Repeats.new(tokens: [Token], answers: [Answer]) -> Repeats {
  claim result.tokens == tokens and result.answers == answers

  var is_hidden = List<Bool>(), hidden_until = 0
  spec var hidden_from = 0
  for at, token in tokens {
    invariant 0 <= hidden_from <= at and hidden_until <= tokens.size
    invariant hidden_until <= at or gives_any_away(tokens[hidden_from..hidden_until], answers)

    end = at + longest_giveaway(tokens, at, answers)
    spec hidden_from = if end > hidden_until { at } else { hidden_from }
    hidden_until = max(hidden_until, end)

    // The giveaway that reaches furthest is the reason for hiding this token.
    prove if at < hidden_until { is_in_giveaway(token, tokens, answers) }

    is_hidden.push(at < hidden_until)
  }

  Repeats { tokens, answers, is_hidden }
}

// Puts the blanks in one part of the text.
pub fn Repeats.cloze(self, from: Int, to: Int, highlights: [Span]) -> Cloze {
  require 0 <= from <= to <= @tokens.size
  claim result.filled() == @tokens[from..to] and result.asks_for(highlights)
  claim hides_just_the_answers_in(result.pieces, @tokens, from, @answers)

  tokens = @tokens[from..to]
  roles = List<Role>.filled_by(tokens.size, at => if is_highlighted(tokens[at], highlights) {
    :answer
  } else if @is_hidden[from + at] {
    :repeat
  } else {
    :shown
  })

  Cloze { pieces: into_pieces(tokens, roles) }
}

// The piece is the tokens from `start` on, and they all have its role.
spec fn Piece.lies_at(self, start: Int, tokens: [Token], roles: [Role]) -> Bool {
  0 <= start <= tokens.size - @tokens.size
    and roles.size == tokens.size
    and every i, token in @tokens { token == tokens[start + i] and roles[start + i] == @role }
}

fn into_pieces(tokens: [Token], roles: [Role]) -> List<Piece> {
  require roles.size == tokens.size
  claim tokens_in(result) == tokens
  claim roles_in(result) == roles
  claim every i in 1..result.size { result[i - 1].role != result[i].role }
  claim every piece in result {
    any at in 0..tokens.size { piece.lies_at(at, tokens, roles) }
  }

  var pieces = List<Piece>(), start = 0
  for end in 1..=tokens.size {
    invariant tokens_in(pieces) == tokens[..start]
    invariant roles_in(pieces) == roles[..start]

    // The piece that's being gathered has just one role.
    invariant every at in start..min(end, tokens.size) { roles[at] == roles[start] }

    if end < tokens.size and roles[end] == roles[start] { continue }
    piece = Piece { role: roles[start], tokens: tokens[start..end] }
    prove piece.lies_at(start, tokens, roles) and piece.roles() == roles[start..end]
    pieces.push(piece)
    start = end
  }

  pieces
}
