// The page as a whole.
import test_tabs { wait }
import ./helpers { hold_space, open_game }

with test_tabs

test "the sound can be turned off in the middle of a round, and stays off" {
  tab = open_game()
  hold_space(tab, 500ms)
  tab.click("Turn sound off")
  wait(300ms)
  tab.reload()
  expect tab.is_visible("Turn sound on")
  tab.press("m")
  hold_space(tab, 300ms)
  expect tab.is_visible("Turn sound off")
}

test "random use breaks nothing" {
  set_time_limit(120s)
  open_game().run_random_steps(40)
}
