import json
import ./context { Margin }
import ./deck { Group }
import ./span { Span }

test "a chapter that was saved before headings could be corrected opens with all its cards" {
  group =
    `{"id":0,"highlights":[{"from":0,"to":5}],"hint":"a city","margin":{"before":1,"after":0}}`
  saved = `{"title":"France","text":"Paris rose.","deck":{"groups":[#],"next_id":1}}`
  chapter = json.decode<Chapter>(saved.replace("#", group))
  expect chapter.corrections.is_empty()
  expect chapter.deck.groups == [
    Group {
      id: 0,
      highlights: [Span { from: 0, to: 5 }],
      hint: "a city",
      margin: Margin { before: 1 },
    },
  ]
}
