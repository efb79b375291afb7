import test_tabs { css, open_tab, role }
import ./playing { verdict, wait_for_office }

with test_tabs

test "the title and a notice are shown until the office is ready" {
  set_time_limit(3m)
  tab = open_tab("/?office=parish-364")
  expect tab.texts(css("h1")) == ["Returned With Corrections"]
  expect tab.texts(role(:alert)) == ["Please wait. Parish Office No. 364 is at lunch."]

  wait_for_office(tab)
  expect tab.texts(role(:alert)) == []
  expect tab.texts(css(".who strong"))[1..] == ["Rev. Tithe", "Adm. Keel", "Mr Cobb"]
  expect tab.texts(css(".who small"))[1..]
    == ["Vicar, Castle, Apples", "Admiral, Bonnet, Apples", "Baker, Wagon, White, Crown"]
  tab.click("Submit form")
  expect verdict(tab) == "No. 1: returned by Trades."
}
