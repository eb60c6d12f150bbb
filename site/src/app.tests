import test_tabs { css, open_tab }

with test_tabs

test "each night has its own title and site" {
  tab = open_tab("/")
  expect tab.texts(css("h2")) == ["Tipping Point"]
  tab.click("Night 3: About Face")
  expect tab.texts(css("h2")) == ["About Face"]
}

test "turning the sound off is remembered" {
  tab = open_tab("/")
  tab.click("Turn sound off")
  tab.reload()
  expect tab.is_visible("Turn sound on")
}
