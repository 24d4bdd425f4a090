// Steps that the page tests share.
import test_tabs { BrowserTab, css, open_tab, role }

pub fn open_chapter(text: Str, title: Str = "") -> BrowserTab {
  tab = open_tab("/")
  if title != "" { tab.paste("Title (optional)", title) }
  tab.paste("Chapter text", text)
  tab.click("Start highlighting")
  tab
}

// A word of the chapter, which has to be there only once.
pub fn word(text: Str) -> Text { css("#chapter span", text: text) }

pub fn sweep(tab: BrowserTab, from: Str, to: Str) {
  tab.hover(word(from))
  tab.pointer_down()
  tab.point_at(word(to), 2.0, 8.0)
  tab.pointer_up()
}

pub fn fronts(tab: BrowserTab) -> List<Text> { tab.texts(css(".cards .front .body")) }

pub fn answers(tab: BrowserTab) -> List<Text> { tab.texts(css(".cards .answers")) }

pub fn trails(tab: BrowserTab) -> List<Text> { tab.texts(css(".cards .headings")) }

// Corrects the first paragraph of the chapter's text that has this opening.
pub fn set_level(tab: BrowserTab, text: Str, opening: Str, choice: Str) {
  tab.click(css("#level-{text.cut_text(opening).0.char_count()}"))
  tab.click(role(:menuitemradio, choice))
}

pub fn edit_text(tab: BrowserTab, text: Str) {
  tab.click(css("#chapters"))
  tab.click("Edit title or text")
  tab.type("Chapter text", "")
  tab.paste("Chapter text", text)
  tab.click("Save")
}
