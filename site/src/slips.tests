// A slip of the hand mustn't throw the player's work away.
import test_tabs { wait }
import ./app { open_stall, scoop_into_jar, turmeric_in_jar }

with test_tabs

test "a stray R doesn't empty the jar" {
  set_time_limit(8m)
  tab = open_stall()
  scoop_into_jar(tab, 266)
  for key in ["r", "escape"] {
    tab.press(key)
    wait(300ms)
  }

  expect tab.is_enabled("Hand over the jar") and turmeric_in_jar(tab) == 402
}
