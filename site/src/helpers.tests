import test_tabs { BrowserTab, css, role }

pub fn pick(tab: BrowserTab, who: Str, move: Str) {
  tab.click(role(:radio, who))
  tab.click(role(:radio, move))
}

pub fn give(tab: BrowserTab, who: Str, move: Str) {
  pick(tab, who, move)
  tab.click("Give the order")
}

pub fn status(tab: BrowserTab) -> Text { tab.texts(css(".notice p"))[0] }

pub fn orders(tab: BrowserTab) -> List<Text> { tab.texts(css(".logbook li")) }
