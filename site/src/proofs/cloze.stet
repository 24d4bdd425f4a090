// What follows from hiding the answers in a whole text.
part of cloze

// No piece that shows has an answer in it when it's read by itself, so no passage or heading has.
pub proof fn no_piece_shows_an_answer(pieces: [Piece], answers: [Answer]) {
  require hides_just_the_answers(pieces, answers)
  claim every piece in pieces {
    piece.role != :shown
      or every at in 0..piece.tokens.size { is_clear_at(piece.tokens, at, answers) }
  }

  prove every i, piece in pieces {
    piece.role != :shown
      or every at in 0..piece.tokens.size { is_clear_at(piece.tokens, at, answers) }
  } by {
    (before, after) = (pieces[..i], pieces[i + 1..])
    prove pieces == before + [piece] + after
    roles_match_tokens(before)
    prove every at in 0..piece.tokens.size {
      piece.role != :shown or is_clear_at(piece.tokens, at, answers)
    } by {
      if piece.role == :shown {
        part_is_clear(piece.tokens, at, tokens_in(pieces), tokens_in(before).size, answers)
      }
    }
  }
}

// The rule holds for two parts together, if the second begins where the first ends.
pub proof fn parts_join(first: [Piece], second: [Piece], whole: [Token], answers: [Answer]) {
  require hides_just_the_answers_in(first, whole, 0, answers)
  require hides_just_the_answers_in(second, whole, tokens_in(first).size, answers)
  claim hides_just_the_answers_in(first + second, whole, 0, answers)

  roles_match_tokens(first)
}

proof fn roles_match_tokens(pieces: [Piece]) {
  claim roles_in(pieces).size == tokens_in(pieces).size

  if pieces.size > 0 { roles_match_tokens(pieces[..pieces.size - 1]) }
}

proof fn part_is_clear(part: [Token], at: Int, whole: [Token], start: Int, answers: [Answer]) {
  require 0 <= start <= whole.size - part.size and 0 <= at < part.size
  require part == whole[start..start + part.size] and is_clear_at(whole, start + at, answers)
  claim is_clear_at(part, at, answers)
}
