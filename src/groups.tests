import tasks
import test_tabs { css }
import server/scenarios { stored_rows, TestClient, wait }
import ./board { adds, card, cards_in, choice, menu, total, zones }
import ./districts { add_district }
import ./helpers { table_rows }
import ./main { play }
import ./orders { finish_order, shown_order }
import ./review { hand_in_again, return_to }
import ./shore { shore }
import ./sizes { add_size }
import ./utility { engineer, small_utility, Utility }

with scenarios

// Adds a group of these districts to 2028, and returns its id.
pub fn add_group(officer: TestClient, name: Name, district_ids: [Text]) -> Text {
  id = officer.send(Server.groups.add(2028, name))
  for district_id in district_ids {
    officer.send(Server.groups.regroup(2028, district_id, none, id))
  }

  id
}

pub fn remove_group(officer: TestClient, id: Text, year: Int = 2028) {
  board = officer.send(Server.groups.board(year))
  group = board.groups.first_where(it => it.listed.id == id)?.listed
    else ListedGroup { id, name: "Gone", district_ids: [] }
  left_alone = board.districts.filter(it => it.group_ids == [id]).map(it => Text(it.name))
  officer.send(Server.groups.remove(year, Seen.of(group), Seen.of(left_alone)))
}

test "an officer groups districts by menu, and breaks the group up" with test_tabs {
  play(() => {
    Utility { officer, ann, bo } = small_utility()
    cy = engineer("cy", add_district(officer, "Bay"))
    ann.hand_in([(4, 6), (1, 2)])
    bo.hand_in([(0, 5)])
    cy.hand_in([(0, 50)])
    return_to(officer, cy)

    tab = officer.open_tab("/years/2028/groups")
    expect tab.texts(css(".district small")) == ["No figures yet", "8 spares", "5 spares"]
    expect tab.texts(css(".summary .figure")) == ["$14,000", "$24,000", "$10,000"]
    tab.type("New group", "Gulf")
    tab.click("Add group")
    for district in ["Coast", "Bay"] {
      tab.click(menu(district, "On their own"))
      tab.click(choice("Gulf"))
    }

    tab.reload()
    expect zones(tab) == ["On their own: Hills", "Gulf: Bay, Coast"]
    expect tab.is_visible("2 districts, 8 spares")

    tab.click(menu("Hills", "On their own"))
    tab.click(choice("Gulf"))
    expect tab.texts(css(".summary .figure")) == ["$24,000", "$24,000", "$0"]

    tab.click("Rename Gulf")
    tab.type("Name", "Hurricanes")
    tab.click("Save")
    tab.click("Remove Hurricanes")
    expect tab.has_text(css("dialog"), "These will be left on their own: Bay, Coast, Hills.")
    tab.click("Remove")
    expect zones(tab) == ["On their own: Bay, Coast, Hills"]
  })
}

test "a screen that's behind can't use a removed group, or remove one that has grown" {
  play(() => {
    Utility { officer, ann, .. } = small_utility()
    gulf = add_group(officer, "Gulf", [])
    expect add_group(officer, "gulf", []) fails e
      and e.message == "The name gulf is already in use."
    nobody = Seen.of(List<Text>())
    while_empty = Seen.of(officer.send(Server.groups.board(2028)).groups[0].listed)
    officer.send(Server.groups.regroup(2028, ann.district_id, none, gulf))
    expect officer.send(Server.groups.remove(2028, while_empty, nobody)) fails e
      and e.code == "changed_elsewhere"

    officer.send(Server.groups.regroup(2028, ann.district_id, gulf, none))
    officer.send(Server.groups.remove(2028, while_empty, nobody))
    expect officer.send(Server.groups.regroup(2028, ann.district_id, none, gulf)) fails e
      and e.message == "That group has been removed."
  })
}

test "moves that are made at once are all kept" {
  play(() => {
    simulate(only: [], () => {
      Utility { officer, ann, bo } = small_utility()
      (gulf, ids) = (add_group(officer, "Gulf", []), [ann.district_id, bo.district_id])
      _ = tasks.map_index(
        2,
        i => officer.post_call(Server.groups.regroup(2028, ids[i], none, gulf)),
      )
      expect officer.send(Server.groups.board(2028)).groups[0].listed.district_ids == ids
    })
  })
}

test "a year has room for two hundred groups" {
  set_time_limit(2m)
  play(() => {
    officer = shore().officer
    for number in 4..=200 { _ = add_group(officer, "Track {number}", []) }
    expect add_group(officer, "One more", []) fails e
      and e.message == "A year can have 200 groups at most."
    expect shown_order(officer).order.cost == 46_000
  })
}

// ## Several groups

test "a district has a card in each of its groups, and counts in each" with test_tabs {
  play(() => {
    tab = shore().officer.open_tab("/years/2028/groups")
    expect zones(tab)
      == ["On their own: ", "West: Ash, Bay", "Middle: Bay, Cove", "East: Cove, Dune"]
    expect tab.texts(css(".also"))
      == ["Also in Middle", "Also in West", "Also in East", "Also in Middle"]
    expect tab.texts(css(".adds"))
      == ["Adds $2,000 to the order", "Adds $0 to the order", "Adds $0 to the order"]
    expect tab.screen().contains("would fall if that group alone were removed")
      and tab.screen().contains("needn't add up")

    tab.click("Order")
    expect tab.texts(css(".bar-name")) == ["West", "Middle", "East"]
    expect tab.texts(css(".bar-count")) == ["16", "15", "14"]
    expect table_rows(tab)[0] == "25 kVA pole-mount | 10 | 16 | 3 | 23 | $46,000 | 37 | $28,000"
  })
}

test "a card's menu adds its district to a group, and takes it out of one" with test_tabs {
  play(() => {
    year = shore()
    tab = year.officer.open_tab("/years/2028/groups")
    is_by_touch = each(false, true)
    for target in [menu("Ash", "West"), choice("Middle")] {
      if is_by_touch { tab.tap(target) } else { tab.click(target) }
    }

    expect total(tab) == ["$64,000", "32 transformers"]
    expect adds(tab) == ["$0", "$18,000", "$0"]
    before = stored_rows("plans")
    year.regroup(year.ash, to: year.middle)
    year.regroup(year.ash, from: year.east)
    year.regroup(year.ash, from: year.west, to: year.west)
    expect stored_rows("plans") == before

    if is_by_touch { tab.tap(choice("West")) } else { tab.click(choice("West")) }
    expect zones(tab)
      == ["On their own: ", "West: Bay", "Middle: Ash, Bay, Cove", "East: Cove, Dune"]
    expect shown_order(year.officer).order.units == 32 and adds(tab) == ["$0", "$22,000", "$0"]
  })
}

test "the keyboard adds and takes out, and keeps its place" with test_tabs {
  play(() => {
    tab = shore().officer.open_tab("/years/2028/groups")
    tab.press_in(menu("Bay", "West"), "enter")
    for key in ["end", "enter"] { tab.press(key) }
    expect tab.has_text(cards_in("West"), "Also in Middle, East")
    for key in ["home", "enter"] { tab.press(key) }
    expect tab.texts(css(".zone:focus h2")) == ["West"]
    tab.reload()
    expect zones(tab)
      == ["On their own: ", "West: Ash", "Middle: Bay, Cove", "East: Bay, Cove, Dune"]
  })
}

test "a 21st group is refused, but a district that has 20 can be moved" with test_tabs {
  play(() => {
    year = shore()
    year.regroup(year.bay, from: year.west, to: year.east)
    year.regroup(year.bay, from: year.middle, to: year.east)
    for number in 1..=19 {
      _ = add_group(year.officer, "Track {number}", [year.bay.district_id])
    }

    last = add_group(year.officer, "Last", [])

    refusal = "A district can be in 20 groups at most."
    tab = year.officer.open_tab("/years/2028/groups")
    tab.click(menu("Bay", "East"))
    tab.click(choice("Last"))
    expect tab.screen().contains(refusal) and not tab.is_visible(card("Bay", "Last"))

    // These are from a screen that's behind.
    year.regroup(year.bay, to: year.east)
    expect year.regroup(year.bay, from: year.west, to: last) fails e and e.message == refusal

    year.regroup(year.bay, from: year.east, to: last)
    tab.reload()
    expect tab.is_visible(card("Bay", "Last")) and not tab.is_visible(card("Bay", "East"))
    expect tab.count(css("strong", text: "Bay")) == 20
  })
}

test "a move into a removed group leaves the district where it was" {
  play(() => {
    year = shore()
    remove_group(year.officer, year.east)
    expect year.regroup(year.bay, from: year.west, to: year.east) fails e
      and e.message == "That group has been removed."
    expect year.bars() == ["West 16", "Middle 15", "Dune 5"]
  })
}

test "changes that are on their way all show, and keep a group that a colleague has added"
    with test_tabs {
  play(() => {
    year = shore()
    tab = year.officer.open_tab("/years/2028/groups")
    tab.set_network(:offline)
    year.regroup(year.ash, to: year.east)
    tab.click(menu("Ash", "West"))
    tab.click(choice("Middle"))
    tab.click(choice("West"))
    expect zones(tab)[1..3] == ["West: Bay", "Middle: Ash, Bay, Cove"]

    tab.set_network(:ok)
    wait(20s)
    expect zones(tab)[1..] == ["West: Bay", "Middle: Ash, Bay, Cove", "East: Ash, Cove, Dune"]
  })
}

test "groups that are added to a district at once are all kept, up to its limit" {
  play(() => {
    simulate(only: [], () => {
      Utility { officer, ann, .. } = small_utility()
      for number in 1..=18 { _ = add_group(officer, "Track {number}", [ann.district_id]) }
      ids = ["A", "B", "C"].map(name => add_group(officer, name, []))
      statuses = tasks.map_index(3, i => {
        officer.post_call(Server.groups.regroup(2028, ann.district_id, none, ids[i])).status()
      })

      expect statuses.sorted() == [200, 200, 400]
      expect officer.send(Server.groups.board(2028)).districts[0].group_ids.size == 20
    })
  })
}

// ## What a group adds

test "what a group adds counts a request that's waiting, and groups that tie add nothing"
    with test_tabs {
  play(() => {
    year = shore()
    return_to(year.officer, year.dune)
    year.dune.hand_in([(3, 7)])
    expect shown_order(year.officer).order.units == 20
      and year.bars() == ["West 16", "Middle 15", "East 9"]
    expect shown_order(year.officer, basis: :preview).order.units == 23
    expect year.bars(:preview) == ["West 16", "East 16", "Middle 15"]
    expect adds(year.officer.open_tab("/years/2028/groups")) == ["$0", "$0", "$0"]
  })
}

test "what a group adds is over all sizes and after stock, and shows in a final year"
    with test_tabs {
  play(() => {
    year = shore()
    _ = add_size(year.officer, 50, 3500, stock: 6)
    hand_in_again(year.officer, year.cove, [(1, 9), (0, 4)])
    hand_in_again(year.officer, year.dune, [(3, 5), (0, 4)])

    order = shown_order(year.officer).order
    expect order.lines[1].units.reserve == 8 and order.lines[1].units.order == 2
    expect order.units == 25 and order.cost == 53_000
    if each(false, true) { finish_order(year.officer) }
    tab = year.officer.open_tab("/years/2028/groups")
    expect adds(tab) == ["$2,000", "$0", "$7,000"] and tab.count(css(".also")) == 4
  })
}

// ## Removing

test "removing a group names those that it leaves on their own, and the rest keep their groups"
    with test_tabs {
  play(() => {
    year = shore()
    tab = year.officer.open_tab("/years/2028/groups")
    tab.click("Remove Middle")
    expect tab.is_visible("No district will be left on its own. The reserve may shrink.")
    tab.click("Cancel")
    tab.click("Remove West")
    expect tab.is_visible("Ash will be left on its own. The reserve may shrink.")
    tab.click("Remove")
    expect year.bars() == ["Middle 15", "East 14", "Ash 10"]
    expect total(tab) == ["$44,000", "22 transformers"]

    // Their own change doesn't stop the next.
    tab.click("Remove Middle")
    expect tab.is_visible("Bay will be left on its own. The reserve may shrink.")
    tab.click("Remove")
    expect zones(tab) == ["On their own: Ash, Bay", "East: Cove, Dune"]
  })
}

test "a group isn't removed if that would leave someone on their own who wasn't named"
    with test_tabs {
  play(() => {
    year = shore()
    tab = year.officer.open_tab("/years/2028/groups")
    tab.click("Remove West")
    year.regroup(year.bay, from: year.middle)
    wait(2s)
    tab.click("Remove")
    expect zones(tab)[1] == "West: Ash, Bay"

    tab.click("Remove West")
    expect tab.has_text(css("dialog"), "These will be left on their own: Ash, Bay.")
    tab.click("Remove")
    expect zones(tab)[0] == "On their own: Ash, Bay"
  })
}

test "removing a district takes it out of every group" with test_tabs {
  play(() => {
    year = shore()
    eddy = add_district(year.officer, "Eddy")
    for id in [year.west, year.east] {
      year.officer.send(Server.groups.regroup(2028, eddy, none, id))
    }

    tab = year.officer.open_tab("/years/2028/districts")
    tab.click("Remove Eddy")
    tab.click("Remove")
    tab.click("Groups")
    expect zones(tab)
      == ["On their own: ", "West: Ash, Bay", "Middle: Bay, Cove", "East: Cove, Dune"]
  })
}
