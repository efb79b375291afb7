// Steps that the page tests share.
import test_tabs { BrowserTab, becomes_true, css, open_tab, role, wait }
import ./staffing { Level }
import ./form { Form }
import ./samples { admirals_form, bakers_form, vicars_form }

// The masthead's menu is named for the office, and is drawn with the rest of its game.
pub fn wait_for_office(tab: BrowserTab) {
  expect becomes_true(1s, () => tab.is_visible(css(".masthead .office")))
}

pub fn open_game(address: Str, browser: Str = "tab") -> BrowserTab {
  tab = open_tab(address, browser: browser)
  wait_for_office(tab)
  tab
}

pub fn reload_game(tab: BrowserTab) {
  tab.reload()
  wait_for_office(tab)
}

pub fn go_to(tab: BrowserTab, code: Str) {
  tab.visit("/?office={code}")
  wait_for_office(tab)
}

// This doesn't wait for the office to open.
pub fn ask_for_new(tab: BrowserTab, level: Level) {
  tab.click(css(".masthead .office"))
  tab.click(match level {
    :parish => "New Parish Office (tiresome)"
    :town => "New Town Hall (obstructive)"
    :ministry => "New Ministry (Kafkaesque)"
  })
}

pub fn fill_in(tab: BrowserTab, form: Form) {
  for answer in form.answers {
    if not tab.is_checked(answer.label) { tab.click(answer.label) }
  }
}

pub fn send(tab: BrowserTab, form: Form) {
  fill_in(tab, form)
  tab.click("Submit form")
}

pub fn call(tab: BrowserTab, name: Str) { tab.click(css(".applicants strong", text: name)) }

pub fn verdict(tab: BrowserTab) -> Text { tab.texts(css(".verdict")).join("") }

// Circles these answers on a desk's card, or rubs out any that are circled already.
pub fn pencil_in(tab: BrowserTab, department: Str, labels: [Str]) {
  tab.click("Notes on {department}")
  for label in labels { tab.click(role(:checkbox, label)) }
  tab.click("Done")
}

pub fn move_up(tab: BrowserTab, department: Str, places: Int) {
  tab.press_in(css(".cards > li:has(.desk-{department}) > button"), "space")
  for _ in 0..places { tab.press("up") }
  tab.press("space")
}

pub fn win_in_four(tab: BrowserTab) {
  for form in [Form(), vicars_form(), bakers_form(), admirals_form()] { send(tab, form) }
}

pub fn give_up(tab: BrowserTab) {
  tab.click("Give up")
  tab.click("Show me")
}

pub fn permit_holders(tab: BrowserTab) -> List<Text> {
  tab.texts(css("[role=tab]:has(.granted) strong"))
}

pub fn clerk_says(tab: BrowserTab) -> Text { tab.texts(css(".clerk [role=status]")).join("") }

pub fn buy_correction(tab: BrowserTab, fee: Int) {
  tab.click("Buy a correction for {fee}")
  tab.click("Pay {fee}")
}

// Every toast and alert, the game's or Stet's own, apart from the one that an office is at lunch.
pub fn notices(tab: BrowserTab) -> List<Text> {
  shown = tab.texts(css(".toast, :not(.waiting-room) > [role=alert]"))
  shown.filter(text => not text.is_empty()).map(text => Text(text.cut_text(" Noted").0))
}

pub fn open_list(tab: BrowserTab) {
  tab.click(css(".masthead .office"))
  tab.click("Pending applications")
}

pub const nothing_pending = "Nothing is pending elsewhere."

// What the open list says, which is its lines or else that there are none.
pub fn pending_lines(tab: BrowserTab) -> List<Text> {
  tab.texts(css(".pending .resume, .pending > h2 + p"))
}

pub fn listed(tab: BrowserTab) -> List<Text> {
  open_list(tab)
  shown = pending_lines(tab)
  tab.click("Close")
  shown
}

pub fn throw_out(tab: BrowserTab, title: Str) {
  open_list(tab)
  tab.click("Throw out {title}")
  tab.click("Throw it out")
  tab.click("Close")
}
