import test_tabs { wait }
import ./app
import ./playing { figures, start_show }

// The other page tests put a silent speaker in the browser's place. test/listen.mjs checks what
// this one sounds like.
test "the browser's own speaker plays, pauses and carries on without a fault" with test_tabs {
  set_time_limit(120s)
  tab = start_show()
  tab.press("space")
  wait(1100ms)
  tab.press("p")
  tab.press("p")
  wait(1s)
  expect figures(tab).has("Applause 1")
}

// The steps include reloads, and a page that's unloading can't reach a test's own speaker.
test "random clicks and keys never break the page" with test_tabs {
  set_time_limit(120s)
  tab = start_show()
  tab.set_frame_rate(4)
  tab.press("space")
  tab.run_random_steps(30)
}
