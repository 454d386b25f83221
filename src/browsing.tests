// Someone who uses a keyboard looks through choices with it, and hasn't chosen until they press
// Enter or Space.
import test_tabs { css }
import server/scenarios { stored_rows, wait }
import ./groups { add_group }
import ./main { play }
import ./utility { small_utility, Utility }

// The letters begin a district's name. Backspace takes them out of a search, which would otherwise
// hide the controls that follow it.
const browsing_keys: List<Text> = [
  "down", "down", "up", "right", "left", "end", "home", "c", "backspace", "h", "backspace",
]

test "no key that only moves saves anything, in any control of any screen"
    with scenarios, test_tabs {
  set_time_limit(5m)
  play(() => {
    Utility { officer, ann, bo } = small_utility()
    _ = add_group(officer, "Gulf", [ann.district_id])
    ann.hand_in([(4, 6)])
    before = stored_rows()
    (client, address) = each(
      (copy officer, "/people"),
      (copy officer, "/years/2028"),
      (copy officer, "/years/2028/requests/{ann.district_id}"),
      (copy officer, "/years/2028/order"),
      (copy officer, "/years/2028/groups"),
      (copy officer, "/years/2028/sizes"),
      (copy officer, "/years/2028/districts"),
      (copy bo.client, "/years/2028/ours"),
    )

    tab = client.open_tab(address)
    for _ in 0..tab.count(css("a, button, input, select, textarea, [tabindex]")) {
      tab.press("tab")
      for key in browsing_keys {
        tab.press(key)
        wait(100ms)
        expect stored_rows() == before
      }
    }
  })
}
