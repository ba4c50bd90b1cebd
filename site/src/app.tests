import test_tabs
import ./helpers { open_game }

with test_tabs

test "pressing things at random breaks nothing" {
  set_time_limit(120s)
  tab = open_game()
  tab.set_frame_rate(2)
  tab.run_random_steps(60)
}
