// What the screens are like at a phone's width.
import calls { Edit }
import test_tabs { BrowserTab, css }
import server/scenarios
import ../share/transformers { Rating }
import ./districts { add_district }
import ./groups { add_group }
import ./main { play }
import ./orders { finish_order }
import ./review { accept_from, return_to }
import ./sizes { Supply }
import ./utility { small_utility, Utility }
import ./years { start_next_year }

const long_name = "The very long name of a district by the sea, and the marshes"

fn expect_easy_to_tap(tab: BrowserTab, selector: Str, count: Int) {
  tab.resize(390, 800)
  buttons = tab.bounding_boxes(css(selector))
  expect buttons.size == count and not tab.overflows_horizontally(css("html"))
  for at, button in buttons {
    expect button.width >= 44.0 and button.height >= 44.0 and button.x + button.width <= 390.0
    expect not buttons[..at].any(other => other.overlaps(button))
  }
}

test "a row's pencil and trash can are clear of each other, and easy to tap"
    with scenarios, test_tabs {
  play(() => {
    officer = small_utility().officer
    _ = add_district(officer, long_name)
    (screen, rows) = each(("sizes", 2), ("districts", 3))
    expect_easy_to_tap(officer.open_tab("/years/2028/{screen}"), "td button", 2 * rows)
  })
}

test "a group's pencil and trash can are as easy to tap" with scenarios, test_tabs {
  play(() => {
    Utility { officer, ann, .. } = small_utility()
    _ = (add_group(officer, "Gulf", [ann.district_id]), add_group(officer, long_name, []))
    expect_easy_to_tap(officer.open_tab("/years/2028/groups"), ".zone > header button", 4)
  })
}

test "a request and the list fit with last year's figures, the longest names and the most digits"
    with scenarios, test_tabs {
  set_time_limit(2m)
  play(() => {
    Utility { officer, ann, .. } = small_utility()
    largest = Rating { kva: 999_999.5, mounting: :substation }
    _ = officer.send(Server.sizes.add(2028, largest, Supply { price: 1, stock: 0 }))
    _ = officer.send(Server.districts.rename(2028, ann.district_id, Edit.of("Coast", long_name)))
    ann.hand_in([(9_999, 9_999); 3])
    accept_from(officer, ann)
    finish_order(officer)
    start_next_year(officer)
    ann.hand_in([(9_998, 9_998); 3], year: 2029)
    return_to(officer, ann, 2029)
    ann.hand_in([(9_997, 9_997); 3], year: 2029)
    for tab in [
      officer.open_tab("/years/2029"),
      officer.open_tab("/years/2029/requests/{ann.district_id}"),
      ann.client.open_tab("/years/2029/ours"),
    ] {
      tab.resize(390, 800)
      expect tab.screen().replace(",", "").contains("29997")
      expect not tab.overflows_horizontally(css("html"))
      expect not tab.overflows_horizontally(css(":has(> table)"))
    }
  })
}
