import test_tabs { open_tab }
import ./views/helpers { NoAudio }

test "the page survives random use" with test_tabs, Audio = NoAudio {} {
  set_time_limit(180s)
  tab = open_tab("/")
  tab.set_frame_rate(2)
  tab.run_random_steps(60)
}
