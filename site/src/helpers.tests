// The steps and questions that page tests share.
import test_tabs { BoundingBox, BrowserTab, css, in_row, open_blank_tab, role }
import ./rules/levels { free_play }
import ./rules/samples { route_of, thirds_fragment }
import ./words

pub const scores_key = "endless-stairs-scores"
pub const thirds_link = "/#{thirds_fragment}"

// Without motion, every movement ends at once. Tabs of one browser share their storage.
pub fn open_game(
  address: Str = "/",
  browser: Str = "tab",
  has_motion: Bool = false,
  has_touch: Bool = false,
  is_storage_full: Bool = false,
) -> BrowserTab {
  tab = open_blank_tab(browser: browser)
  if has_touch { tab.add_touch_screen() }
  if is_storage_full { tab.set_storage_full(true) }
  tab.set_reduced_motion(not has_motion)
  tab.visit(address)
  tab
}

pub fn pick(tab: BrowserTab, who: Str, move: Str) {
  tab.click(role(:radio, who))
  tab.click(role(:radio, move))
}

pub fn give(tab: BrowserTab, who: Str, move: Str) {
  pick(tab, who, move)
  tab.click("Give the order")
}

pub fn status(tab: BrowserTab) -> Text { tab.texts(css(".notice p"))[0] }

pub fn orders(tab: BrowserTab) -> List<Text> { tab.texts(css(".logbook li")) }

// The x in an element's "translate(x y)".
pub fn drawn_x(tab: BrowserTab, selector: Str) -> F64 {
  transform = tab.attribute(css(selector), "transform") else panic("there's no transform")
  (x, _) = (transform.strip_prefix("translate(") else "").cut(' ')
  x.to_float() else panic("the transform has another form")
}

// Whether a guest, such as "blue 3", is drawn on the step.
pub fn stands_on(tab: BrowserTab, guest: Str, step: Int) -> Bool {
  drawn_x(tab, "[data-step='{step}']")
    < drawn_x(tab, "[data-guest='{guest}']")
    < drawn_x(tab, "[data-step='{step + 1}']")
}

pub fn choose_level(tab: BrowserTab, number: Int) {
  open_list(tab)
  tab.click(css(".level:nth-child({number})"))
}

pub fn title(tab: BrowserTab) -> Text { tab.texts(css("#level-title"))[0] }

pub fn overlap(a: BoundingBox, b: BoundingBox) -> Bool {
  a.x < b.x + b.width and b.x < a.x + a.width and a.y < b.y + b.height and b.y < a.y + a.height
}

pub fn flag(tab: BrowserTab) -> List<Text> { tab.texts(css(".flag")) }

pub fn look_at(tab: BrowserTab, step: Str) {
  tab.type("Step to look at", step)
  tab.click("Go to that step")
}

// Gives orders that are written as the list of orders shows them, as in "Everyone ×3, Gold −1".
pub fn give_all(tab: BrowserTab, labels: Str) {
  for order in route_of(labels) {
    give(tab, words.who_label(order.who), words.move_label(order.move))
  }
}

// Opens free play, and gives it just these orders. Its keys are much quicker than its cards.
pub fn play_freely(tab: BrowserTab, labels: Str) {
  choose_level(tab, 13)
  if not orders(tab).is_empty() { tab.click("Start over") }
  for order in route_of(labels) {
    who = free_play.whos.find(order.who) else panic("free play has no such card")
    move = free_play.moves.find(order.move) else panic("free play has no such card")
    for key in ["{who + 1}", "{Char("qwertyuio"[move])}", "g"] { tab.press(key) }
  }
}

pub fn name_puzzle(tab: BrowserTab, name: Str) {
  tab.click("Make it a puzzle")
  tab.type("Name", name)
  tab.click("Make it")
}

pub fn make_puzzle(tab: BrowserTab, name: Str, labels: Str) {
  play_freely(tab, labels)
  name_puzzle(tab, name)
}

pub fn cards(tab: BrowserTab) -> List<Text> { tab.texts(css(".order-card .name")) }

pub fn tally(tab: BrowserTab) -> Text { tab.texts(css(".tally"))[0] }

pub fn open_list(tab: BrowserTab) { tab.click(css(".masthead button:first-of-type")) }

fn read_list(tab: BrowserTab, selector: Str) -> List<Text> {
  open_list(tab)
  texts = tab.texts(css(selector))
  tab.click("Close")
  texts
}

// Each level's best and par.
pub fn level_scores(tab: BrowserTab) -> List<Text> { read_list(tab, ".level .score") }

// Each made puzzle's name, best and par.
pub fn listed(tab: BrowserTab) -> List<Text> { read_list(tab, ".made") }

pub fn choose_puzzle(tab: BrowserTab, name: Str) {
  open_list(tab)
  tab.click(css(".made", showing: name))
}

// Everything that lasts from one visit to the next.
pub fn all_stored(tab: BrowserTab) -> List<(Text, Text?)> {
  tab.stored_keys(:local).map(key => (key, tab.stored(:local, key)))
}

pub fn remove_puzzle(tab: BrowserTab, name: Str) {
  open_list(tab)
  tab.click(in_row(name, "Remove"))
  tab.click(css(".confirm .danger"))
  tab.click("Close")
}
