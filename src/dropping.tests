// A drop puts a district only where the officer chose, or changes nothing.
import test_tabs { BoundingBox, BrowserTab, css }
import server/scenarios { becomes_true, stored_rows, wait }
import ./board { card, cards_in, choice, heading, menu, total, zone, zones }
import ./groups { add_group, remove_group }
import ./main { play }
import ./orders { finish_order, shown_order }
import ./people { invited }
import ./shore { Shore, shore }
import ./utility { small_utility, Utility }

with scenarios, test_tabs

type Pointer = mouse | finger

fn Pointer.lift(self, tab: BrowserTab, target: Str) {
  if self is :mouse {
    tab.point_at(target, 8.0, 8.0)
    tab.pointer_down()
    tab.point_at(target, 20.0, 8.0)
  } else {
    tab.finger_down(target, 8.0, 8.0)
    wait(600ms)
  }
}

fn Pointer.move(self, tab: BrowserTab, target: Str, x: F64 = 10.0, y: F64 = 10.0) {
  if self is :mouse { tab.point_at(target, x, y) } else { tab.finger_move(target, x, y) }
}

fn Pointer.let_go(self, tab: BrowserTab) {
  if self is :mouse { tab.pointer_up() } else { tab.finger_up() }
}

// A point is in pixels from the window's top left corner.
fn Pointer.move_in_window(self, tab: BrowserTab, x: F64, y: F64) {
  @move(tab, css("html"), x, y - tab.bounding_box(css("html")).y)
}

// Rests at the foot of the window until the page has scrolled to the group's name, and goes there.
fn Pointer.move_to_name(self, tab: BrowserTab, group: Str) {
  if tab.bounding_box(heading(group)).y > 600.0 {
    @move_in_window(tab, 200.0, 795.0)
    expect becomes_true(10s, () => tab.bounding_box(heading(group)).y <= 600.0)
    @move_in_window(tab, 200.0, 400.0)
  }

  @move(tab, heading(group))
}

fn groups_of_ash(year: Shore) -> List<Text> {
  year.officer.send(Server.groups.board(2028)).districts[0].group_ids
}

// ## What a drop does

test "cards are dragged into a new group, and the order follows" {
  play(() => {
    Utility { officer, ann, bo } = small_utility()
    ann.hand_in([(4, 6), (1, 2)])
    bo.hand_in([(0, 5)])
    tab = officer.open_tab("/years/2028/groups")
    tab.type("New group", "Gulf")
    tab.click("Add group")
    tab.drag(card("Coast", "On their own"), cards_in("Gulf"))
    tab.reload()
    expect zones(tab) == ["On their own: Hills", "Gulf: Coast"]

    tab.drag(card("Hills", "On their own"), cards_in("Gulf"))
    expect tab.texts(css(".summary .figure")) == ["$24,000", "$24,000", "$0"]
  })
}

test "a drag moves a district out of that card's group alone" {
  play(() => {
    year = shore()
    tab = year.officer.open_tab("/years/2028/groups")
    tab.resize(1600, 900)
    tab.drag(card("Bay", "West"), cards_in("East"))
    expect year.bars() == ["East 20", "Middle 15", "West 10"]
      and shown_order(year.officer).order.units == 27
    tab.drag(card("Bay", "Middle"), cards_in("East"))
    expect year.bars() == ["East 20", "West 10", "Middle 9"]
    expect zones(tab) == ["On their own: ", "West: Ash", "Middle: Cove", "East: Bay, Cove, Dune"]

    tab.drag(card("Cove", "East"), cards_in("On their own"))
    tab.drag(card("Ash", "West"), cards_in("On their own"))
    expect zones(tab) == ["On their own: Ash", "West: ", "Middle: Cove", "East: Bay, Dune"]
    expect year.bars() == ["East 11", "Ash 10", "Middle 9"]
  })
}

test "the keyboard drags a card, and keeps its place" {
  play(() => {
    year = shore()
    year.regroup(year.bay, from: year.west, to: year.east)
    tab = year.officer.open_tab("/years/2028/groups")
    tab.press_in("Move Dune", "space")
    for key in ["left", "left", "space"] { tab.press(key) }
    expect tab.is_focused(menu("Dune", "West"))
    tab.reload()
    expect zones(tab)
      == ["On their own: ", "West: Ash, Dune", "Middle: Bay, Cove", "East: Bay, Cove"]

    tab.press_in("Move Ash", "space")
    for key in ["left", "space"] { tab.press(key) }
    expect tab.is_focused(menu("Ash", "On their own"))
  })
}

test "the arrows stop at the first box and at the last" {
  play(() => {
    (key, last, cost) = each(("right", "East", "$62,000"), ("left", "On their own", "$44,000"))
    tab = shore().officer.open_tab("/years/2028/groups")
    tab.press_in("Move Ash", "space")
    for _ in 0..5 { tab.press(key) }
    expect tab.texts(css(".chosen h2")) == [last]
    tab.press("space")
    expect total(tab)[0] == cost
  })
}

// ## Where it's let go

test "a card that's let go on a group's name joins that group" {
  set_time_limit(3m)
  play(() => {
    (width, pointer, group) = (each(1280, 390), each(Pointer.all), each("East", "Middle"))
    tab = shore().officer.open_tab("/years/2028/groups")
    tab.resize(width, 800)
    pointer.lift(tab, card("Ash", "West"))
    pointer.move_to_name(tab, group)
    pointer.let_go(tab)
    if group == "East" {
      expect zones(tab)[1..] == ["West: Bay", "Middle: Bay, Cove", "East: Ash, Cove, Dune"]
      expect total(tab) == ["$62,000", "31 transformers"]
    } else {
      expect zones(tab)[1..] == ["West: Bay", "Middle: Ash, Bay, Cove", "East: Cove, Dune"]
      expect total(tab) == ["$64,000", "32 transformers"]
    }
  })
}

test "a card that's let go outside every box stays, and one on \"On their own\" leaves" {
  set_time_limit(3m)
  play(() => {
    pointer = each(Pointer.all)
    tab = shore().officer.open_tab("/years/2028/groups")
    for (target, x) in [(css("nav"), 10.0), (css("main > p"), 700.0), (zone(4), 800.0)] {
      pointer.lift(tab, card("Ash", "West"))
      pointer.move(tab, target, x, 20.0)
      pointer.let_go(tab)
      expect zones(tab)[1] == "West: Ash, Bay" and total(tab) == ["$46,000", "23 transformers"]
    }

    pointer.lift(tab, card("Ash", "West"))
    pointer.move(tab, heading("On their own"))
    pointer.let_go(tab)
    expect zones(tab)[0] == "On their own: Ash" and total(tab) == ["$44,000", "22 transformers"]
  })
}

// The points that are 4 pixels inside and outside each of a box's corners.
fn near_corners(box: BoundingBox) -> List<(F64, F64)> {
  [4.0, -4.0].flat_map(inset => {
    [box.x + inset, box.x + box.width - inset].flat_map(x => {
      [(x, box.y + inset), (x, box.y + box.height - inset)]
    })
  })
}

fn is_inside(box: BoundingBox, x: F64, y: F64) -> Bool {
  box.x <= x <= box.x + box.width and box.y <= y <= box.y + box.height
}

test "wherever a card is let go, it's saved in the box that was there, or else stays" {
  set_time_limit(5m)
  play(() => {
    (width, pointer) = (each(1280, 390), each(Pointer.all))
    year = shore()
    group_ids: List<Text?> = [none, year.west, year.middle, year.east]
    tab = year.officer.open_tab("/years/2028/groups")
    tab.resize(width, 1600)
    tab.set_frame_rate(10)
    boxes = tab.bounding_boxes(css(".zone"))
    anywhere = List.filled_by(12, _ => (F64(Random.below(width)), F64(100 + Random.below(1300))))
    for (x, y) in boxes.flat_map(near_corners) + anywhere {
      pointer.lift(tab, card("Ash", "West"))
      pointer.move(tab, css("html"), x, y)
      pointer.let_go(tab)
      chosen = group_ids[boxes.find_where(box => is_inside(box, x, y)) else 1]
      expect (x, y, groups_of_ash(year)) == (x, y, [chosen].filter_map(id => id))
      year.regroup(year.ash, from: chosen, to: year.west)
      expect becomes_true(5s, () => tab.is_visible(card("Ash", "West")))
    }
  })
}

test "a tap on a card's handle and then on any part of a box puts the card there" {
  set_time_limit(3m)
  play(() => {
    year = shore()
    tab = year.officer.open_tab("/years/2028/groups")
    is_by_touch = each(false, true)
    for (place, group_ids) in [
      (css("h1"), [year.west]),
      (heading("East"), [year.east]),
      (card("Bay", "Middle"), [year.middle]),
      (heading("Middle"), [year.middle]),
    ] {
      for target in ["Move Ash", place] {
        if is_by_touch { tab.tap(target) } else { tab.click(target) }
        wait(1s)
      }

      expect groups_of_ash(year) == group_ids and tab.count(css("[aria-pressed=true]")) == 0
    }
  })
}

test "Escape, Tab or a touch that's interrupted puts a held card back" {
  set_time_limit(3m)
  play(() => {
    year = shore()
    tab = year.officer.open_tab("/years/2028/groups")
    for key in ["escape", "tab"] {
      lift_over_east(tab)
      expect tab.texts(css(".chosen h2")) == ["East"]
      expect tab.texts(css(".board [role=status]")) == ["Ash is over East."]
      tab.press(key)
      expect tab.texts(css(".board [role=status]")) == ["Canceled. Ash wasn't moved."]
    }

    for pointer in Pointer.all {
      pointer.lift(tab, card("Ash", "West"))
      pointer.move(tab, heading("East"))
      expect tab.texts(css(".chosen h2")) == ["East"] and tab.texts(css(".dragged")) == ["Ash"]
      if pointer is :mouse {
        tab.press("escape")
        tab.pointer_up()
      } else {
        tab.cancel_touch()
      }

      expect tab.count(css(".chosen, .dragged, .held")) == 0
    }

    expect groups_of_ash(year) == [year.west]
  })
}

test "a card is dragged by its handle at once, and not from its open menu" {
  play(() => {
    pointer = each(Pointer.all)
    year = shore()
    tab = year.officer.open_tab("/years/2028/groups")
    tab.click("Choose groups for Ash")
    pointer.lift(tab, choice("Middle"))
    pointer.move(tab, heading("East"))
    pointer.let_go(tab)
    expect groups_of_ash(year) == [year.west]

    tab.press("escape")
    if pointer is :mouse {
      pointer.lift(tab, "Move Ash")
    } else {
      tab.finger_down("Move Ash", 8.0, 8.0)
    }

    pointer.move(tab, heading("East"))
    pointer.let_go(tab)
    expect groups_of_ash(year) == [year.east] and tab.count(css(".held")) == 0
  })
}

// ## While a colleague changes the groups

fn with_empty_groups() -> (Shore, Text) {
  year = shore()
  north = add_group(year.officer, "North", [])
  _ = add_group(year.officer, "South", [])
  (year, north)
}

fn lift_over_east(tab: BrowserTab) {
  tab.press_in("Move Ash", "space")
  for key in ["right", "right"] { tab.press(key) }
}

test "a card that's held over a group which is removed stays, and the officer is told" {
  play(() => {
    year = with_empty_groups().0
    tab = year.officer.open_tab("/years/2028/groups")
    lift_over_east(tab)
    remove_group(year.officer, year.east)
    expect becomes_true(5s, () => not tab.is_visible(heading("East")))
    tab.press("space")
    expect zones(tab)[1..] == ["West: Ash, Bay", "Middle: Bay, Cove", "North: ", "South: "]
    expect total(tab) == ["$46,000", "23 transformers"]
    expect tab.has_text(css(".toast"), "Ash wasn't moved, since East has been removed.")
  })
}

test "a card that's held over a group lands there, though another is removed" {
  play(() => {
    year = with_empty_groups().0
    tab = year.officer.open_tab("/years/2028/groups")
    lift_over_east(tab)
    remove_group(year.officer, year.middle)
    expect becomes_true(5s, () => not tab.is_visible(heading("Middle")))
    tab.press("space")
    expect zones(tab)[1..] == ["West: Bay", "East: Ash, Cove, Dune", "North: ", "South: "]
    expect total(tab) == ["$62,000", "31 transformers"]
  })
}

test "a card that's held as the order is made final is put back, and the officer is told" {
  play(() => {
    year = shore()
    tab = year.officer.open_tab("/years/2028/groups")
    lift_over_east(tab)
    expect tab.texts(css(".chosen h2")) == ["East"] and tab.count(css(".held")) == 1
    finish_order(invited("olga", :officer).0)
    expect becomes_true(5s, () => tab.count(css(".toast"), showing: "Ash wasn't moved") == 1)
    expect tab.count(css(".chosen, .dragged, .held")) == 0

    tab.press("space")
    expect zones(tab)[1] == "West: Ash, Bay" and groups_of_ash(year) == [year.west]
    expect shown_order(year.officer).order.cost == 46_000
  })
}

// `crowd` makes West's box taller, which moves the boxes below it.
type Meanwhile = remove_own | remove_between | remove_chosen | remove_later | add | crowd

// Waits until the tab has drawn it.
fn Meanwhile.happen(self, year: Shore, north: Text, tab: BrowserTab) {
  before = zones(tab)
  match self {
    :remove_own => remove_group(year.officer, year.west)
    :remove_between => remove_group(year.officer, year.middle)
    :remove_chosen => remove_group(year.officer, year.east)
    :remove_later => remove_group(year.officer, north)
    :add => _ = add_group(year.officer, "Inland", [])
    :crowd => {
      for district in [copy year.cove, copy year.dune] { year.regroup(district, to: year.west) }
    }
  }

  expect becomes_true(5s, () => zones(tab) != before)
}

// Whatever happened meanwhile, Ash is in East, or nothing was saved and the officer is told.
fn expect_east_or_told(year: Shore, tab: BrowserTab, drop: fn()) {
  before = stored_rows("plans")
  drop()
  wait(1s)
  if tab.count(css(".toast"), showing: "Ash wasn't moved") == 1 {
    expect stored_rows("plans") == before
  } else {
    expect groups_of_ash(year) == [year.east]
  }
}

test "a card that's held by its handle lands where it was meant to, or the officer is told" {
  set_time_limit(5m)
  play(() => {
    (change, is_by_tap) = (each(Meanwhile.all), each(false, true))
    if is_by_tap and change is :remove_chosen { return }  // There's no East to tap.
    (year, north) = with_empty_groups()
    tab = year.officer.open_tab("/years/2028/groups")
    if is_by_tap { tab.tap("Move Ash") } else { lift_over_east(tab) }
    change.happen(year, north, tab)
    expect_east_or_told(year, tab, () => {
      if is_by_tap { tab.tap(heading("East")) } else { tab.press("space") }
    })
  })
}

test "a card that's being dragged lands where it was meant to, or the officer is told" {
  set_time_limit(5m)
  play(() => {
    (change, (pointer, width)) =
      (each(Meanwhile.all), each((Pointer.mouse, 1280), (Pointer.finger, 390)))

    (year, north) = with_empty_groups()
    tab = year.officer.open_tab("/years/2028/groups")
    tab.resize(width, 800)
    tab.set_frame_rate(20)
    pointer.lift(tab, card("Ash", "West"))
    pointer.move_to_name(tab, "East")
    word = tab.bounding_box(heading("East"))
    change.happen(year, north, tab)
    expect_east_or_told(year, tab, () => {
      // A hand shakes a little as it lets go.
      pointer.move_in_window(tab, word.x + 11.0, word.y + 11.0)
      pointer.let_go(tab)
    })
  })
}

test "a drag goes on through a change that moves nothing under it" {
  play(() => {
    (year, north) = with_empty_groups()
    tab = year.officer.open_tab("/years/2028/groups")
    Pointer.mouse.lift(tab, card("Ash", "West"))
    Pointer.mouse.move(tab, heading("East"))
    each(Meanwhile.add, Meanwhile.remove_later).happen(year, north, tab)
    tab.pointer_up()
    expect groups_of_ash(year) == [year.east] and tab.count(css(".toast")) == 0
  })
}
