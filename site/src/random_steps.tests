// Clicks, keys and reloads at random.
import test_tabs
import ./app
import ./playing { start_show }

// This uses the real speaker, since a page that's unloading can't reach a test's own.
test "random clicks and keys never break the page" with test_tabs {
  set_time_limit(120s)
  tab = start_show()
  tab.set_frame_rate(4)
  tab.press("space")
  tab.run_random_steps(30)
}
