import test_tabs { css, open_tab, wait }

with test_tabs

test "the page opens on a white sea under a night sky" {
  tab = open_tab("/")
  wait(100ms)
  (sea, sky) = (tab.color_at(css("canvas"), 200.0, 440.0), tab.color_at(css("canvas"), 10.0, 300.0))
  expect sea.r > 200 and sky.r < 60
}
