// What's kept in the browser. The scripts in ../test kill a real one.
import test_tabs { TabStorageArea, open_tab }
import ./visitor { click_each }

with test_tabs

test "whatever is pressed, only the choice of sound is kept where a crash could take it" {
  set_time_limit(5m)
  tab = open_tab("/")
  tab.run_random_steps(40)
  tab.reload()
  click_each(tab, ["Poster", "New season", "Start again"])
  for area in TabStorageArea.all {
    if area == :unsent { continue }
    expect tab.stored_keys(area).filter(key => key != "muted") == []
  }
}
