import test_tabs { css, open_tab }
import ./form { Answer }

with test_tabs

test "the likeness draws whichever answer is ticked, and not its rivals" {
  tab = open_tab("/")
  for answer in Answer.all {
    tab.click(answer.label)
    for rival in answer.field.answers() {
      expect tab.is_checked(rival.label) == (rival == answer)
      expect (tab.count(css(".likeness .prop-{rival.name}")) == 1) == (rival == answer)
    }
  }
}
