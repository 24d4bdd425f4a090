// Lays cards out on pages, each of which has four rows of two.
pub const slots_per_page = 8

pub table Layout | label: Str     | instructions: Str {
  folded         | "Fold in half" | "Print on one side. Cut out each strip, and fold it on the dotted line."
  two_sided      | "Double-sided" | "Print on both sides, flipping on the long edge. Then cut the cards apart."
}

// A place on a page. The number is a card's position among those that are being printed.
pub type Slot = front(Int) | back(Int) | empty

// What goes in a slot, counting along the rows of a page. Pages and slots are numbered from 0.
pub fn Layout.slot(self, page: Size, at: Size, cards: Size) -> Slot {
  claim if result is :front(card) | :back(card) { 0 <= card < cards }

  (card, is_front) = match self {
    :folded => (page * (slots_per_page / 2) + at / 2, at % 2 == 0)
    :two_sided if page % 2 == 0 => (page / 2 * slots_per_page + at, true)
    :two_sided => (page / 2 * slots_per_page + across_from(at), false)
  }

  if card >= cards { :empty } else if is_front { :front(card) } else { :back(card) }
}

// Turning a sheet over swaps its two columns.
fn across_from(at: Size) -> Int {
  if at % 2 == 0 { at + 1 } else { at - 1 }
}

pub fn Layout.count_pages(self, cards: Size) -> Int {
  match self {
    :folded => cards.ceil_div(slots_per_page / 2)
    :two_sided => cards.ceil_div(slots_per_page) * 2
  }
}

pub proof fn each_back_is_beside_its_front(card: Size, cards: Size) {
  require card < cards
  claim card / 4 < Layout.folded.count_pages(cards)
  claim Layout.folded.slot(card / 4, card % 4 * 2, cards) == :front(card)
  claim Layout.folded.slot(card / 4, card % 4 * 2 + 1, cards) == :back(card)
}

pub proof fn each_back_is_behind_its_front(card: Size, cards: Size) {
  require card < cards

  spec sheet = card / 8
  spec row = card % 8 / 2
  spec column = card % 2
  claim sheet * 2 + 1 < Layout.two_sided.count_pages(cards)
  claim Layout.two_sided.slot(sheet * 2, row * 2 + column, cards) == :front(card)
  claim Layout.two_sided.slot(sheet * 2 + 1, row * 2 + (1 - column), cards) == :back(card)
}

pub proof fn no_side_is_printed_twice(
  layout: Layout,
  one: (Size, Size),
  other: (Size, Size),
  cards: Size,
) {
  require one.1 < 8 and other.1 < 8 and one != other

  spec side = layout.slot(one.0, one.1, cards)
  claim side == :empty or side != layout.slot(other.0, other.1, cards)
}

expect Layout.folded.count_pages(0) == 0 and Layout.folded.count_pages(8) == 2
expect Layout.two_sided.count_pages(8) == 2 and Layout.two_sided.count_pages(9) == 4
expect Layout.two_sided.slot(3, 0, 9) == :empty and Layout.two_sided.slot(3, 1, 9) == :back(8)
