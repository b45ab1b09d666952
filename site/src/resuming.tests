// Lets a page test begin at any moment of any day.
import json
import test_tabs { BrowserTab, open_tab }
import ./rules/diary { Diary }

pub fn open_diary(diary: Diary) -> BrowserTab {
  tab = open_tab("/")
  tab.store(:tab, "diary", json.encode(diary), is_heard: false)
  tab.reload()
  tab
}
