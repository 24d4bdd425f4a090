// A chapter for trying the page out, with a few cards that show what it does.
import ./chapter { Chapter }
import ./span { Span }

const sample_text: Str = embed "sample.txt"

// Makes a card from the first place where the chapter has each phrase.
fn add_card(edit chapter: Chapter, phrases: [Str], hint: Str = "") {
  var ids = List<Int>()
  for phrase in phrases {
    from = chapter.text.cut_text(phrase).0.char_count()
    ids.push(chapter.deck.add(Span { from, to: from + phrase.char_count() }))
  }

  for id in ids { chapter.deck.link(ids[0], id) }
  chapter.deck.set_hint(ids[0], hint)
}

pub fn sample_chapter() -> Chapter {
  var chapter = Chapter("The French Revolution", sample_text)
  add_card(edit chapter, ["1614"], hint: "175 years earlier")
  add_card(edit chapter, ["Third Estate"])
  add_card(edit chapter, ["Bastille", "14 July 1789"], hint: "Now a national holiday")
  add_card(edit chapter, ["Tennis Court Oath"])
  add_card(edit chapter, ["Olympe de Gouges"], hint: "A playwright")
  chapter
}

// The one card on the welcome screen.
pub fn demo_chapter() -> Chapter {
  var chapter = Chapter("", "Mitochondria supply a cell with ATP. They make ATP by using oxygen.")
  add_card(edit chapter, ["ATP", "oxygen"], hint: "A fuel and a gas")
  chapter
}
