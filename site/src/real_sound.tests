// Most page tests put a silent speaker in the browser's place. test/listen.mjs checks what this one
// sounds like.
import test_tabs { wait }
import ./app
import ./playing { figures, start_show }

test "the browser's own speaker plays, pauses and carries on without a fault" with test_tabs {
  set_time_limit(120s)
  tab = start_show()
  tab.press("space")
  wait(1100ms)
  tab.press("p")
  tab.press("p")
  wait(1s)
  expect figures(tab).has("Applause 1")
}
