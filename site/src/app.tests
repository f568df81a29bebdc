import test_tabs { css, open_tab }

test "the map shows every place of the sample, all with water" with test_tabs {
  tab = open_tab("/")
  expect tab.count(css(".place[data-kind=valve][data-look=supplied]")) == 23
  expect tab.count(css(".place[data-kind=neighborhood][data-look=supplied]")) == 13
  expect tab.texts(css(".place[data-name='Old Town'] text")) == ["Old Town", "3,200"]
  expect tab.attribute(css("[aria-label='High Street, V9 to J3'] .main"), "d") == "M445 320L590 320"
}
