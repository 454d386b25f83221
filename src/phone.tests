// What the screens are like at a phone's width.
import test_tabs { BrowserTab, css }
import server/scenarios
import ./districts { add_district }
import ./groups { add_group }
import ./main { play }
import ./utility { small_utility, Utility }

const long_name = "The very long name of a district by the sea, and the marshes"

fn expect_easy_to_tap(tab: BrowserTab, selector: Str, count: Int) {
  tab.resize(390, 800)
  buttons = tab.bounding_boxes(css(selector))
  expect buttons.size == count and not tab.overflows_horizontally(css("html"))
  for at, button in buttons {
    expect button.width >= 44.0 and button.height >= 44.0 and button.x + button.width <= 390.0
    expect not buttons[..at].any(other => other.overlaps(button))
  }
}

test "a row's pencil and trash can are clear of each other, and easy to tap"
    with scenarios, test_tabs {
  play(() => {
    officer = small_utility().officer
    _ = add_district(officer, long_name)
    (screen, rows) = each(("sizes", 2), ("districts", 3))
    expect_easy_to_tap(officer.open_tab("/years/2028/{screen}"), "td button", 2 * rows)
  })
}

test "a group's pencil and trash can are as easy to tap" with scenarios, test_tabs {
  play(() => {
    Utility { officer, ann, .. } = small_utility()
    _ = (add_group(officer, "Gulf", [ann.district_id]), add_group(officer, long_name, []))
    expect_easy_to_tap(officer.open_tab("/years/2028/groups"), ".zone > header button", 4)
  })
}
