// Steps that the page tests share.
import test_tabs { BrowserTab, open_tab }

pub fn choose_example(tab: BrowserTab, label: Str) {
  tab.click("Examples")
  tab.click(label)
}

// Opens the diagram that's easy to work out by hand. A melts at 800 °C and B at 600 °C. The
// eutectic is at 60% and 400 °C, and the solvus lines run from 20% and 90% there to 4% and 98% at 0
// °C.
pub fn open_plain() -> BrowserTab {
  tab = open_tab("/")
  choose_example(tab, "A and B")
  tab
}
