import calls { Edit }
import tasks
import test_tabs { css }
import server/scenarios { becomes_true, kill, start, TestClient, wait }
import ../share/transformers { Kva }
import ./board { adds }
import ./districts { add_district }
import ./groups { add_group, remove_group }
import ./helpers { table_rows }
import ./main { play }
import ./people { invited }
import ./review { accept_from, hand_in_again, return_to }
import ./shore { shore }
import ./sizes { add_size, change_supply }
import ./utility { engineer, small_utility, Utility }
import ./years { move_due, start_next_year, started }
import ./worksheet

with scenarios

pub fn shown_order(officer: TestClient, year: Int = 2028, basis: Basis = :accepted) -> ShownOrder {
  officer.send(Server.orders.show(year, basis)) else panic("an officer sees the order")
}

pub fn agreed(shown: ShownOrder) -> Seen<Terms> {
  Seen.of(shown.terms else panic("an officer gets the terms"))
}

pub fn finish_order(officer: TestClient, year: Int = 2028) {
  officer.send(Server.orders.make_final(year, agreed(shown_order(officer, year))))
}

pub fn reopen_order(officer: TestClient) {
  signed_at = shown_order(officer).sign_off?.at else panic("the order is final")
  officer.send(Server.orders.reopen(2028, Seen.of(signed_at)))
}

// Coast and Hills are the group Gulf, and Valley is on its own. All three are accepted.
//
//   size    planned   Gulf    Valley   stock   order   separately
//   25 kVA  4+2+1=7   6+5=11  8        3       15      23
//   50 kVA  1+0+3=4   2+4=6   15       20      0       5
fn three_accepted() -> Utility {
  utility = small_utility()
  Utility { officer, ann, bo } = utility
  cy = engineer("cy", add_district(officer, "Valley"))
  _ = add_group(officer, "Gulf", [ann.district_id, bo.district_id])
  ann.hand_in([(4, 6), (1, 2)])
  bo.hand_in([(2, 5), (0, 4)])
  cy.hand_in([(1, 8), (3, 15)])
  for author in [copy ann, copy bo, cy] { accept_from(officer, author) }
  utility
}

test "an officer and an engineer see the order, the savings and who sets each reserve"
    with test_tabs {
  play(() => {
    utility = three_accepted()
    tab = each(copy utility.officer, copy utility.bo.client).open_tab("/years/2028/order")
    expect tab.is_visible("Counts 3 of 3 districts") and tab.count(css(".alert")) == 0
    expect tab.texts(css(".summary dd")) == [
      "$30,000",
      "15 transformers",
      "$63,500",
      "28 transformers",
      "$33,500",
      "13 transformers, 53% of the cost",
    ]
    expect tab.attribute(css(".bought"), "style") == "width: 47.2%;"
    expect tab.attribute(css(".spared"), "style") == "width: 52.8%;"
    expect tab.texts(css("thead th"))[5..] == ["Cost", "Units if separate", "Saved"]
    expect table_rows(tab) == [
      "25 kVA pole-mount | 7 | 11 | 3 | 15 | $30,000 | 23 | $16,000",
      "50 kVA pole-mount | 4 | 15 | 20 | 1 left over 0 | $0 | 5 | $17,500",
      "Total | 15 | $30,000 | 28 | $33,500",
    ]

    expect tab.texts(css("figcaption small"))
      == ["A reserve of 11, for 19 asked for", "A reserve of 15, for 21 asked for"]
    expect tab.texts(css(".bar-name")) == ["Gulf", "Valley", "Valley", "Gulf"]
    expect tab.texts(css(".bar-count")) == ["11", "8", "15", "6"]
    expect tab.texts(css(".neediest .bar-name")) == ["Gulf", "Valley"]
    expect tab.attribute(css(".chart:last-child .bar:not(.neediest) .bar-track > span"), "style")
      == "width: 40%;"
  })
}

test "the order leaves out what isn't accepted, and a preview adds what's waiting" with test_tabs {
  play(() => {
    Utility { officer, ann, bo } = three_accepted()
    _ = add_district(officer, "Ridge")
    tab = officer.open_tab("/years/2028/order")
    return_to(officer, ann)
    return_to(officer, bo)
    ann.hand_in([(10, 9), (0, 0)])
    notice = "Not counted: Coast (waiting for review), Hills (returned), Ridge (not handed in)."
    expect becomes_true(5s, () => tab.is_visible(notice))
      and tab.is_visible("Counts 1 of 4 districts")
    expect table_rows(tab)[0] == "25 kVA pole-mount | 1 | 8 | 3 | 6 | $12,000 | 6 | $0"

    tab.click("Include those waiting for review")
    expect tab.texts(css("h1")) == ["Preview of the order for 2028"]
    expect table_rows(tab)[0] == "25 kVA pole-mount | 11 | 9 | 3 | 17 | $34,000 | 25 | $16,000"
  })
}

test "the order is empty until a request is accepted, and sealed until yours is in" with test_tabs {
  play(() => {
    Utility { officer, ann, bo } = small_utility()
    ann.hand_in([(4, 6)])
    expect officer.open_tab("/years/2028/order").is_visible("No request has been accepted yet")
    accept_from(officer, ann)
    expect bo.client.open_tab("/years/2028/order").is_visible("Hand in your request first")
    expect Basis.all.all(basis => bo.client.send(Server.orders.show(2028, basis)) is none)
  })
}

test "if a price has cents, so does every amount on Order and on Groups" with test_tabs {
  play(() => {
    officer = shore().officer
    change_supply(officer, price: 2000.50)
    tab = officer.open_tab("/years/2028/order")
    expect tab.texts(css(".summary .figure")) == ["$46,011.50", "$74,018.50", "$28,007.00"]
    tab.click("Groups")
    expect adds(tab) == ["$2,000.50", "$0.00", "$0.00"]
  })
}

test "a chart has the six neediest, and counts the rest" with test_tabs {
  play(() => {
    officer = small_utility().officer
    for spares in 1..=8 {
      author = engineer("engineer{spares}", add_district(officer, "District {spares}"))
      author.hand_in([(0, spares)])
      accept_from(officer, author)
    }

    tab = officer.open_tab("/years/2028/order")
    expect tab.texts(css(".bar-count")) == ["8", "7", "6", "5", "4", "3"]
      and tab.is_visible("and 2 more")
  })
}

test "the order downloads as a spreadsheet" with test_tabs {
  play(() => {
    tab = three_accepted().officer.open_tab("/years/2028/order")
    tab.click("Export")
    tab.click("Download as CSV")
    [file] = tab.downloads() else never
    expect file.name == "transformers-2028-draft.csv"
    expect file.body.starts_with("\u{feff}")
    expect file.text().replace("\"", "").lines() == [
      "Size,Planned,Reserve,Stock,Order,Price,Cost,Units if separate,Saved",
      "25 kVA pole-mount,7,11,3,15,2000.00,30000.00,23,16000.00",
      "50 kVA pole-mount,4,15,20,0,3500.00,0.00,5,17500.00",
    ]
  })
}

// ## Making it final

test "an officer makes the order final, which locks every screen, and reopens it" with test_tabs {
  play(() => {
    officer = three_accepted().officer
    latecomer = engineer("di", add_district(officer, "Ridge")).client.open_tab("/")
    tab = officer.open_tab("/years/2028/order")
    tab.click("Make final")
    expect tab.has_text(
      css("dialog"),
      "It's for 15 transformers, at $30,000. It has nothing for Ridge.",
    )
    tab.click("Make it final")
    expect tab.is_visible("Made final by Admin on Mar 1, 2027")
    expect becomes_true(5s, () => latecomer.is_visible("It's too late to hand in"))

    for screen in ["Requests", "Groups", "Stock", "Districts"] {
      tab.click(screen)
      expect tab.count(css("main button:not(th button), main input")) == 0
    }

    tab.click("Requests")
    tab.click("Coast")
    expect tab.is_visible("Accepted") and not tab.is_visible("Return")

    tab.click("Order")
    tab.click("Reopen")
    tab.click("Reopen it")
    expect becomes_true(5s, () => latecomer.is_visible("Hand in"))
  })
}

test "anyone who sees a final order can download it, but only an officer is offered more"
    with test_tabs {
  play(() => {
    year = shore()
    finish_order(year.officer)
    (reader, is_officer) = each((copy year.officer, true), (copy year.ash.client, false))
    tab = reader.open_tab("/years/2028/order")
    tab.click("Export")
    tab.click("Download as CSV")
    [file] = tab.downloads() else never
    expect file.name == "transformers-2028-final.csv"
    expect file.text().replace("\"", "").lines()[1..]
      == ["25 kVA pole-mount,10,16,3,23,2000.00,46000.00,37,28000.00"]
    expect tab.is_visible("Reopen") == is_officer and tab.is_visible("Plan 2029") == is_officer
  })
}

test "the server refuses every change to a final year, even after a restart" {
  play(() => {
    Utility { officer, ann, bo } = three_accepted()
    return_to(officer, bo)
    finish_order(officer)
    kill()
    start([])

    refusal = "The order for 2028 is final, so nothing in that year can change."
    gulf = copy officer.send(Server.groups.board(2028)).groups[0].listed.id
    expect bo.hand_in([(1, 1)]) fails e and e.message == refusal
    expect bo.save(bo.fill_in([(1, 1)])) fails e and e.message == refusal
    expect return_to(officer, ann) fails e and e.message == refusal
    expect add_size(officer, 75, 4000) fails e and e.message == refusal
    expect add_district(officer, "Ridge") fails e and e.message == refusal
    expect officer.send(Server.groups.regroup(2028, ann.district_id, gulf, none)) fails e
      and e.message == refusal
    expect move_due(officer, "2027-04-30", "2027-05-30") fails e and e.message == refusal
  })
}

test "an order isn't made final while a request waits, or from a screen that's behind"
    with test_tabs {
  play(() => {
    Utility { officer, ann, .. } = three_accepted()
    seen = agreed(shown_order(officer))
    return_to(officer, ann)
    ann.hand_in([(40, 6), (1, 2)])
    refusal = "Coast's request is waiting for review. Accept or return it first."
    expect finish_order(officer) fails e and e.message == refusal
    tab = officer.open_tab("/years/2028/order")
    tab.click("Make final")
    expect tab.is_visible(refusal)

    accept_from(officer, ann)
    expect officer.send(Server.orders.make_final(2028, seen)) fails e
      and e.code == "changed_elsewhere"
    expect ann.client.send(Server.orders.make_final(2028, agreed(shown_order(officer)))) fails e
      and e.kind is :forbidden
  })
}

test "an order isn't made final if its reserve has changed, though it buys just as many" {
  play(() => {
    Utility { officer, ann, .. } = small_utility()
    ann.hand_in([(4, 6)])
    accept_from(officer, ann)
    seen = shown_order(officer)
    hand_in_again(officer, ann, [(10, 0)])
    expect shown_order(officer).order.units == seen.order.units
    expect officer.send(Server.orders.make_final(2028, agreed(seen))) fails e
      and e.code == "changed_elsewhere"
    finish_order(officer)
  })
}

// None of these changes what's bought.
type QuietChange = recount | trade_spares | rename_group | replace_group

test "an order isn't made final after a change to its stock, its groups or who needs what" {
  play(() => {
    Utility { officer, ann, bo } = three_accepted()
    seen = shown_order(officer)
    match each(QuietChange.all) {
      :recount => change_supply(officer, stock: 19, at: 1)
      :trade_spares => {
        hand_in_again(officer, ann, [(4, 5), (1, 2)])
        hand_in_again(officer, bo, [(2, 6), (0, 4)])
      }
      :rename_group => {
        gulf = copy officer.send(Server.groups.board(2028)).groups[0].listed
        _ = officer.send(Server.groups.rename(2028, gulf.id, Edit.of("Gulf", "Inland")))
      }
      :replace_group => _ = add_group(officer, "Inland", [ann.district_id, bo.district_id])
    }

    expect shown_order(officer).order.cost == seen.order.cost
    expect officer.send(Server.orders.make_final(2028, agreed(seen))) fails e
      and e.code == "changed_elsewhere"
  })
}

// Nor does any of these, since West still sets the reserve.
type QuietRegrouping = join | leave | move | leave_and_return | remove | remake | rename

test "any change to a district's groups stops an order from being made final" {
  play(() => {
    year = shore()
    (officer, spare) = (copy year.officer, add_group(year.officer, "Spare", []))
    seen = shown_order(officer)
    match each(QuietRegrouping.all) {
      :join => year.regroup(year.cove, to: spare)
      :leave => year.regroup(year.cove, from: year.east)
      :move => year.regroup(year.cove, from: year.east, to: spare)
      :leave_and_return => {
        year.regroup(year.dune, from: year.east)
        year.regroup(year.dune, to: year.east)
      }
      :remove => remove_group(officer, year.middle)
      :remake => {
        remove_group(officer, year.east)
        _ = add_group(officer, "East", [year.cove.district_id, year.dune.district_id])
      }
      :rename => _ = officer.send(Server.groups.rename(2028, year.middle, Edit.of("Middle", "Mid")))
    }

    expect shown_order(officer).order.cost == seen.order.cost
    expect officer.send(Server.orders.make_final(2028, agreed(seen))) fails e
      and e.code == "changed_elsewhere"
    finish_order(officer)
  })
}

test "an empty group, or adding a district where it is, doesn't stop an order from being made final" {
  play(() => {
    year = shore()
    seen = shown_order(year.officer)
    _ = add_group(year.officer, "Spare", [])
    year.regroup(year.bay, to: year.west)
    year.regroup(year.bay, from: year.east)
    year.officer.send(Server.orders.make_final(2028, agreed(seen)))
    expect shown_order(year.officer).sign_off is not none
  })
}

test "a colleague's regrouping stops Make final once, and the next year keeps the groups"
    with test_tabs {
  play(() => {
    year = shore()
    tab = invited("olga", :officer).0.open_tab("/years/2028/order")
    year.regroup(year.dune, from: year.east)
    wait(2s)
    for is_second in [false, true] {
      tab.click("Make final")
      expect tab.has_text(css("dialog"), "It's for 23 transformers, at $46,000.")
      tab.click("Make it final")
      expect (shown_order(year.officer).sign_off is not none) == is_second
      wait(2s)
    }

    expect year.regroup(year.dune, to: year.east) fails e
      and e.message == "The order for 2028 is final, so nothing in that year can change."

    final = (shown_order(year.officer), year.officer.send(Server.groups.board(2028)))
    start_next_year(year.officer)
    expect year.officer.send(Server.groups.board(2029)).districts.map(it => it.group_ids)
      == [[year.west], [year.west, year.middle], [year.middle, year.east], []]
    year.officer.send(Server.groups.regroup(2029, year.dune.district_id, none, year.east))
    expect year.officer.send(Server.groups.board(2029)).districts[3].group_ids == [year.east]
    expect (shown_order(year.officer), year.officer.send(Server.groups.board(2028))) == final
  })
}

fn rename(officer: TestClient, district_id: Str, from: Str, to: Str) {
  _ = officer.send(Server.districts.rename(2028, district_id, Edit.of(from, to)))
}

test "an order isn't made final if a district that's left out has traded names with another" {
  play(() => {
    Utility { officer, ann, bo } = small_utility()
    ann.hand_in([(4, 6)])
    bo.hand_in([(1, 1)])
    accept_from(officer, ann)
    return_to(officer, bo)
    seen = shown_order(officer)
    rename(officer, ann.district_id, "Coast", "Bay")
    rename(officer, bo.district_id, "Hills", "Coast")
    rename(officer, ann.district_id, "Bay", "Hills")
    expect shown_order(officer).order.left_out != seen.order.left_out
    expect officer.send(Server.orders.make_final(2028, agreed(seen))) fails e
      and e.code == "changed_elsewhere"
  })
}

test "the largest plan's terms aren't too large to send back" {
  set_time_limit(120s)
  play(() => {
    officer = started()
    for kva in 1..=plan.max_sizes {
      _ = add_size(officer, Kva.units(kva * 10), 10_000_000, stock: 99_999)
    }

    padding = "🌀".repeat(57)
    ids = List.filled_by(plan.max_districts, i => add_district(officer, "{padding}{i}"))
    _ = add_group(officer, padding, ids)
    finish_order(officer)
    expect shown_order(officer).sign_off is not none
  })
}

test "a new draft or due date doesn't stop an order from being made final" {
  play(() => {
    Utility { officer, ann, .. } = small_utility()
    seen = shown_order(officer)
    ann.save(ann.fill_in([(4, 6)]))
    move_due(officer, "2027-04-30", "2027-05-30")
    officer.send(Server.orders.make_final(2028, agreed(seen)))
    expect shown_order(officer).sign_off is not none
  })
}

test "a request that's handed in as the order is made final is never stranded" {
  play(() => {
    simulate(only: [], () => {
      Utility { officer, ann, .. } = small_utility()
      finishing = Server.orders.make_final(2028, agreed(shown_order(officer)))
      handing_in = Server.worksheet.hand_in(2028, ann.district_id, ann.fill_in([(4, 6)]))
      statuses = tasks.map_index(2, i => {
        if i == 0 {
          officer.post_call(finishing).status()
        } else {
          ann.client.post_call(handing_in).status()
        }
      })

      expect statuses.sorted() == [200, 400]
    })
  })
}

test "a Reopen that comes late doesn't undo a newer sign-off" {
  play(() => {
    officer = small_utility().officer
    finish_order(officer)
    reopening = Server.orders.reopen(2028, Seen.of(shown_order(officer).sign_off?.at else never))
    officer.send(reopening)
    expect officer.send(reopening) fails e and e.message == "That order has already been reopened."
    wait(1m)
    finish_order(officer)
    expect officer.send(reopening) fails e and e.code == "changed_elsewhere"
  })
}
