import test_tabs { css, open_tab, wait }

with test_tabs

test "the sky is bright by day and dark by night" {
  tab = open_tab("/")
  tab.set_frame_rate(4)
  wait(1s)
  expect tab.color_at(css("canvas"), 5.0, 5.0).b > 180
  wait(28s)
  expect tab.color_at(css("canvas"), 5.0, 5.0).b < 80
}
