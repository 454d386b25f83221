import calls { Seen }
import test_tabs { css }
import server/scenarios { TestClient, wait }
import ./account { joined, signed_in }
import ./groups { add_group }
import ./helpers { day, table_rows }
import ./main { play }
import ./orders { finish_order, shown_order }
import ./review { accept_from }
import ./sizes { change_supply }
import ./utility { small_utility, Utility }

with scenarios

// Starts planning for 2028, and returns the admin, who is an officer too. Scenes begin on
// 2027-03-01.
pub fn started() -> TestClient {
  officer = signed_in("admin")
  officer.send(Server.years.start_first(2028, day("2027-04-30")))
  officer
}

pub fn start_next_year(officer: TestClient, finished: Int = 2028) {
  officer.send(Server.years.start_next(finished, day("{finished}-04-30")))
}

pub fn move_due(officer: TestClient, from: Str, to: Str) {
  _ = officer.send(Server.years.set_due(2028, Edit.of(day(from), day(to))))
}

test "an officer starts the first year, and moves its due date" with test_tabs {
  play(() => {
    tab = signed_in("admin").open_tab("/")
    expect tab.value("Year to plan for") == "2028"
    tab.type("Requests are due", "2027-02-27")
    tab.click("Start planning")
    expect tab.is_visible("That day has passed.")
    tab.type("Requests are due", "2027-04-30")
    tab.click("Start planning")
    expect tab.address() == "/years/2028"
    expect tab.texts(css(".due")) == ["Due Apr 30, 2027, in 60 days"]

    tab.click("Change due date")
    tab.type("Requests are due", "2027-03-02")
    tab.click("Save")
    expect tab.texts(css(".due")) == ["Due Mar 2, 2027, tomorrow"]
    wait(72h)
    tab.reload()
    expect tab.texts(css(".due")) == ["Was due Mar 2, 2027"]
  })
}

test "the first year is a near one, and is only started once" {
  play(() => {
    officer = signed_in("admin")
    expect officer.send(Server.years.start_first(each(2026, 2030), day("2027-04-30"))) fails e
      and e.message == "Choose a year from 2027 to 2029."
    _ = started()
    expect officer.send(Server.years.start_first(2029, day("2027-04-30"))) fails e
      and e.message == "Someone has already started planning."
  })
}

test "a due date can't be moved into the past, or by an engineer" {
  play(() => {
    officer = started()
    move_to_february = Server.years.set_due(2028, Edit.of(day("2027-04-30"), day("2027-02-27")))
    expect officer.send(move_to_february) fails e and e.message == "That day has passed."
    expect joined("ann").send(move_to_february) fails e and e.kind is :forbidden
  })
}

// ## The next year

// Ann's request for 2028 is accepted, Bo hands in none, and the order is final.
pub fn finished_year() -> Utility {
  utility = small_utility()
  _ = add_group(utility.officer, "Gulf", [utility.ann.district_id])
  utility.ann.hand_in([(4, 6), (0, 1)])
  accept_from(utility.officer, utility.ann)
  finish_order(utility.officer)
  utility
}

test "the next year keeps the set-up but not the stock, and the old order stays" with test_tabs {
  play(() => {
    officer = finished_year().officer
    tab = officer.open_tab("/years/2028/order")
    tab.click("Plan 2029")
    tab.type("Requests are due", "2028-04-30")
    tab.click("Start planning")
    expect tab.address() == "/years/2029/sizes"
    expect table_rows(tab)
      == ["25 kVA pole-mount | $2,000.00 | 0 | $0.00", "50 kVA pole-mount | $3,500.00 | 0 | $0.00"]
    expect officer.send(Server.groups.board(2029)).groups.map(group => group.listed)
      == officer.send(Server.groups.board(2028)).groups.map(group => group.listed)

    change_supply(officer, price: 9000, stock: 1, year: 2029)
    tab.click("Year 2029")
    tab.click("2028 (final)")
    tab.click("Order")
    expect table_rows(tab)[0] == "25 kVA pole-mount | 4 | 6 | 3 | 7 | $14,000 | 7 | $0"
    expect not tab.is_visible("Reopen")
  })
}

test "a year is started once, after a final order, which then stays final" {
  play(() => {
    officer = finished_year().officer
    signed_at = shown_order(officer).sign_off?.at else never
    expect officer.send(Server.years.start_next(2028, day("2027-01-01"))) fails e
      and e.message == "That day has passed."
    start_next_year(officer)
    expect start_next_year(officer) fails e
      and e.message == "Planning for 2029 has already started."
    expect start_next_year(officer, finished: 2029) fails e
      and e.message == "Make the order for 2029 final first."
    expect officer.send(Server.orders.reopen(2028, Seen.of(signed_at))) fails e
      and e.message == "Planning for 2029 has started, so this order can't be reopened."
  })
}
