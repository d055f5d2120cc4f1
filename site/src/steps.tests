// What the page tests do and read.
import test_tabs { BrowserTab, css }

pub fn limit(tab: BrowserTab) -> Text { tab.texts(css(".limit .figure"))[0] }

pub fn bottleneck(tab: BrowserTab) -> List<Text> { tab.texts(css(".bottleneck h3, .bottleneck p")) }

pub fn advice(tab: BrowserTab) -> List<Text> {
  tab.texts(css(".changes .instruction, .changes .gain"))
}

pub fn open_example(tab: BrowserTab, title: Str) {
  tab.click("Examples")
  tab.click(css("[role=menuitem]", text: title))
}
