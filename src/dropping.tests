// A drop puts a district only where the officer chose, or changes nothing.
import test_tabs { BrowserTab, css }
import server/scenarios { wait }
import ./groups { card, columns }
import ./main { play }
import ./shore { shore }

with scenarios, test_tabs

type Pointer = mouse | finger

fn Pointer.lift(self, tab: BrowserTab, target: Str) {
  if self is :mouse {
    tab.point_at(target, 8.0, 8.0)
    tab.pointer_down()
    tab.point_at(target, 20.0, 8.0)
  } else {
    tab.finger_down(target, 8.0, 8.0)
    wait(600ms)
  }
}

fn Pointer.move(self, tab: BrowserTab, target: Str, x: F64 = 10.0, y: F64 = 10.0) {
  if self is :mouse { tab.point_at(target, x, y) } else { tab.finger_move(target, x, y) }
}

fn Pointer.let_go(self, tab: BrowserTab) {
  if self is :mouse { tab.pointer_up() } else { tab.finger_up() }
}

fn heading(group: Str) -> Text { css(".zone h2", text: group) }

fn zone(number: Int) -> Text { css(".zone:nth-of-type({number})") }

fn total(tab: BrowserTab) -> List<Text> { tab.texts(css(".summary dd"))[..2] }

// ## Where it's let go

test "a card that's let go on a group's name joins that group" {
  set_time_limit(3m)
  play(() => {
    (width, pointer, group) = (each(1280, 390), each(Pointer.all), each("East", "Middle"))
    tab = shore().officer.open_tab("/years/2028/groups")
    tab.resize(width, 800)
    pointer.lift(tab, card("Ash", "West"))
    pointer.move(tab, heading(group))
    pointer.let_go(tab)
    if group == "East" {
      expect columns(tab)[1..] == ["West: Bay", "Middle: Bay, Cove", "East: Ash, Cove, Dune"]
      expect total(tab) == ["$62,000", "31 transformers"]
    } else {
      expect columns(tab)[1..] == ["West: Bay", "Middle: Ash, Bay, Cove", "East: Cove, Dune"]
      expect total(tab) == ["$64,000", "32 transformers"]
    }
  })
}

test "a card that's let go outside every box stays, and one on \"On their own\" leaves" {
  set_time_limit(3m)
  play(() => {
    pointer = each(Pointer.all)
    tab = shore().officer.open_tab("/years/2028/groups")
    for (target, x) in [(css("nav"), 10.0), (css("main > p"), 700.0), (zone(4), 800.0)] {
      pointer.lift(tab, card("Ash", "West"))
      pointer.move(tab, target, x, 20.0)
      pointer.let_go(tab)
      expect columns(tab)[1] == "West: Ash, Bay" and total(tab) == ["$46,000", "23 transformers"]
    }

    pointer.lift(tab, card("Ash", "West"))
    pointer.move(tab, heading("On their own"))
    pointer.let_go(tab)
    expect columns(tab)[0] == "On their own: Ash" and total(tab) == ["$44,000", "22 transformers"]
  })
}
