// A card's place among its chapter's cards, counting from 1, and how many those are.
pub data Label { number: Int, total: Int }

pub fn Label.text(self) -> Text { "Card {@number} of {@total}" }

expect Label { number: 3, total: 12 }.text() == "Card 3 of 12"
