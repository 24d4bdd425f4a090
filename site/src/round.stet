// One run through a deck, which goes on until every card is known.

// Cards are named by their positions in the deck. The first that's waiting is being asked.
pub type Round {
  pub readonly waiting: List<Int>,
  pub readonly known: List<Int>,
  pub readonly missed: List<Int>,
}

pub fn Round.new(order: [Int]) -> Round { Round { waiting: order, known: [], missed: [] } }

// A card that wasn't known goes to the bottom of the pile.
pub fn Round.grade(edit self, knew_it: Bool) {
  claim is_permutation(@known + @waiting, old @known + old @waiting)
  claim knew_it or @known == old @known
  claim if (old @waiting).first() is some(asked) {
    if knew_it {
      @known == old @known + [asked] and @waiting == (old @waiting)[1..] and @missed == old @missed
    } else {
      @waiting == (old @waiting)[1..] + [asked]
        and @missed == if (old @missed).has(asked) { old @missed } else { old @missed + [asked] }
    }
  } else {
    self == old self
  }

  if @waiting.is_empty() { return }
  card = @waiting.remove(0)
  if knew_it {
    @known.push(card)
  } else {
    @waiting.push(card)
    @missed.push_unique(card)
  }
}
