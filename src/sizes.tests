import test_tabs { BrowserTab }
import server/scenarios { TestClient }
import ../share/transformers { Kva }
import ./helpers { table_rows }
import ./main { play }
import ./years { started }

with scenarios

// Adds a pole-mounted size to 2028, and returns its id.
pub fn add_size(officer: TestClient, kva: Kva, price: Price, stock: Stock = 0) -> Text {
  officer.send(Server.sizes.add(2028, Rating { kva, mounting: :pole }, Supply { price, stock }))
}

// Changes the price or the stock of the size that's listed at `at`.
pub fn change_supply(
  officer: TestClient,
  price: Price? = none,
  stock: Stock? = none,
  at: Int = 0,
  year: Int = 2028,
) {
  size = copy officer.send(Server.sizes.list(year))[at]
  supply = Supply { price: price else size.supply.price, stock: stock else size.supply.stock }
  _ = officer.send(Server.sizes.update(year, size.id, Edit.of(size.supply, supply)))
}

pub fn remove_size(officer: TestClient, at: Int, year: Int = 2028) {
  officer.send(Server.sizes.remove(year, Seen.of(officer.send(Server.sizes.list(year))[at])))
}

fn add_by_form(tab: BrowserTab, kva: Str, mounting: Str, price: Str, stock: Str) {
  tab.click("Add a size")
  tab.type("Rating in kVA", kva)
  tab.type("Mounting", mounting)
  tab.type("Price each, in dollars", price)
  tab.type("Stock on hand", stock)
  tab.click("Add")
}

test "an officer lists sizes, recounts one and removes another" with test_tabs {
  play(() => {
    tab = started().open_tab("/years/2028/sizes")
    expect tab.is_visible("No sizes yet")
    add_by_form(tab, "25", "pad", "4100", "0")
    add_by_form(tab, "100", "pole", "5200.50", "2")
    add_by_form(tab, "37.5", "pole", "2400", "3")
    expect table_rows(tab) == [
      "37.5 kVA pole-mount | $2,400.00 | 3 | $7,200.00",
      "100 kVA pole-mount | $5,200.50 | 2 | $10,401.00",
      "25 kVA pad-mount | $4,100.00 | 0 | $0.00",
    ]

    tab.click("Edit 37.5 kVA pole-mount")
    tab.type("Stock on hand", "-1")
    tab.click("Save")
    expect tab.is_visible("Enter a whole number from 0 to 99,999.")
    tab.type("Stock on hand", "5")
    tab.click("Save")
    tab.click("Remove 100 kVA pole-mount")
    tab.click("Remove")
    expect table_rows(tab) == [
      "37.5 kVA pole-mount | $2,400.00 | 5 | $12,000.00",
      "25 kVA pad-mount | $4,100.00 | 0 | $0.00",
    ]
  })
}

test "a size isn't listed twice, and a year has room for a hundred" {
  play(() => {
    officer = started()
    _ = add_size(officer, 1, 100)
    expect add_size(officer, 1, 200) fails e and e.message == "1 kVA pole-mount is already listed."
    for kva in 2..=100 { _ = add_size(officer, Kva.units(kva * 10), 100) }
    expect add_size(officer, 101, 100) fails e and e.message == "A year can have 100 sizes at most."
  })
}

test "a screen that's behind can't undo a recount, or remove what was recounted" {
  play(() => {
    officer = started()
    id = add_size(officer, 25, 2000, stock: 3)
    seen = copy officer.send(Server.sizes.list(2028))[0]
    change_supply(officer, stock: 9)

    reprice = Edit.of(seen.supply, Supply { price: 2100, stock: 3 })
    expect officer.send(Server.sizes.update(2028, id, reprice)) fails e
      and e.code == "changed_elsewhere"
    expect officer.send(Server.sizes.remove(2028, Seen.of(seen))) fails e
      and e.code == "changed_elsewhere"
    expect officer.send(Server.sizes.list(2028))[0].supply.stock == 9
  })
}
