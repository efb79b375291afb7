// Steps that the page tests share.
import test_tabs { BrowserTab, css }
import ./form { Form }

pub fn fill_in(tab: BrowserTab, form: Form) {
  for answer in form.answers {
    if not tab.is_checked(answer.label) { tab.click(answer.label) }
  }
}

pub fn send(tab: BrowserTab, form: Form) {
  fill_in(tab, form)
  tab.click("Submit form")
}

pub fn call(tab: BrowserTab, name: Str) { tab.click(css(".applicants strong", text: name)) }

pub fn verdict(tab: BrowserTab) -> Text { tab.texts(css(".verdict")).join("") }
