// Steps that the page tests share.
import test_tabs { BrowserTab, css }

// The working map's tube with this number.
pub fn tube(number: Str) -> Text { css("#map [data-tube='{number}']") }

pub fn classes(tab: BrowserTab, number: Str) -> Text {
  tab.attribute(tube(number), "class") else panic("every tube has a class")
}
