// The steps from each token's role to the pieces that show.
part of cloze

spec fn is_clear_at(tokens: [Token], at: Int, answers: [Answer]) -> Bool {
  not opens_giveaway(tokens, at, answers)
    and every answer in answers { not answer.stands_at(tokens, at) }
}

spec fn Piece.is_clear_of(self, answers: [Answer]) -> Bool {
  every at in 0..@tokens.size { is_clear_at(@tokens, at, answers) }
}

// What could be read in a piece could be read at the same place in the whole text.
proof fn shown_piece_is_clear(piece: Piece, tokens: [Token], roles: [Role], answers: [Answer]) {
  require any start in 0..tokens.size { piece.lies_at(start, tokens, roles) }
  require every at, role in roles { role != :shown or is_clear_at(tokens, at, answers) }
  claim piece.role != :shown or piece.is_clear_of(answers)

  prove every start in 0..tokens.size {
    every at in 0..piece.tokens.size {
      if piece.lies_at(start, tokens, roles) and piece.role == :shown {
        is_clear_at(piece.tokens, at, answers)
      }
    }
  } by {
    part_is_clear(piece.tokens, at, tokens, start, answers)
  }
}

proof fn part_is_clear(part: [Token], at: Int, whole: [Token], start: Int, answers: [Answer]) {
  require 0 <= start <= whole.size - part.size and 0 <= at < part.size
  require part == whole[start..start + part.size] and is_clear_at(whole, start + at, answers)
  claim is_clear_at(part, at, answers)

  prove every end in at + 1..=part.size { not gives_any_away(part[at..end], answers) } by {
    prove part[at..end] == whole[start + at..start + end]
  }
}
