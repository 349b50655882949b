// The page's other tests are in a file for each subject, which README.md lists.
import test_tabs { css, open_tab }
import ./playing { SilentSpeaker }

with test_tabs, Speaker = SilentSpeaker {}

test "the page opens on a drummer with eight arms and eight balls" {
  tab = open_tab("/")
  expect tab.count(css(".glove")) == 8 and tab.count(css(".juggled")) == 8
}
