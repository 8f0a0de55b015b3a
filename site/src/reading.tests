// Helpers that read the page back.
import test_tabs { BrowserTab, css }

pub fn findings(tab: BrowserTab) -> List<Text> {
  titles = tab.texts(css(".finding h3"))
  (statuses, outcomes) = (tab.texts(css(".finding .badge")), tab.texts(css(".finding .outcome")))
  List.filled_by(titles.size, index => "{titles[index]}, {statuses[index]}: {outcomes[index]}")
}
