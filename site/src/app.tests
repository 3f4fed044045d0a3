import test_tabs { css, open_tab }

test "the village starts with nine crabs in nine shells" with test_tabs {
  tab = open_tab("/")
  expect tab.count(css(".board .crab")) == 9
  expect tab.texts(css(".scenery .seashell")).sorted().join(" ") == "1 1 2 2 3 3 4 5 6"
}
