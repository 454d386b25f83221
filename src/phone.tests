// What the screens are like at a phone's width.
import test_tabs { css }
import server/scenarios
import ./districts { add_district }
import ./main { play }
import ./utility { small_utility }

test "a row's pencil and trash can are clear of each other, and easy to tap"
    with scenarios, test_tabs {
  play(() => {
    officer = small_utility().officer
    _ = add_district(officer, "The very long name of a district by the sea, and the marshes")
    (screen, rows) = each(("sizes", 2), ("districts", 3))
    tab = officer.open_tab("/years/2028/{screen}")
    tab.resize(390, 800)
    buttons = tab.bounding_boxes(css("td button"))
    expect buttons.size == 2 * rows and not tab.overflows_horizontally(css("html"))
    for at, button in buttons {
      expect button.width >= 44.0 and button.height >= 44.0 and button.x + button.width <= 390.0
      expect not buttons[..at].any(other => other.overlaps(button))
    }
  })
}
