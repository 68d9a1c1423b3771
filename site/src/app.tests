import test_tabs { open_tab }

with test_tabs

test "random use never breaks the page" {
  set_time_limit(240s)
  tab = open_tab("/")
  tab.set_frame_rate(4)
  tab.run_random_steps(40)
}
