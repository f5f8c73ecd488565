import test_tabs { css, open_tab }
import ./views/helpers { NoAudio }

test "the page survives random use" with test_tabs, Audio = NoAudio {} {
  set_time_limit(180s)
  tab = open_tab("/")
  tab.set_frame_rate(2)
  tab.run_random_steps(60)
}

test "no part of the page is squeezed out, at any size of window"
    with test_tabs, Audio = NoAudio {} {
  set_time_limit(120s)
  tab = open_tab("/")
  tab.set_frame_rate(2)
  var squeezed = List<(Int, Int, Text)>()
  for width in [320, 390, 800, 1280] {
    for height in [320, 560, 660, 900] {
      tab.resize(width, height)
      for part in [".playground > header", "aside", ".guide", "#rack", ".verdict", ".keys"] {
        if tab.bounding_box(css(part)).height < 32.0 { squeezed.push((width, height, part)) }
      }
    }
  }

  expect squeezed == []
}
