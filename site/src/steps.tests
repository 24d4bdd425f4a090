// Steps that the page tests share.
import test_tabs { BrowserTab, open_tab }

pub fn open_chapter(text: Str, title: Str = "") -> BrowserTab {
  tab = open_tab("/")
  if title != "" { tab.paste("Title (optional)", title) }
  tab.paste("Chapter text", text)
  tab.click("Start highlighting")
  tab
}
