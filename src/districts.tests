import test_tabs { BrowserTab }
import server/scenarios { becomes_true, TestClient }
import ./helpers { table_rows }
import ./main { play }
import ./people
import ./shore { shore }
import ./utility { engineer }
import ./years { started }

with scenarios

// Adds a district to 2028, and returns its id.
pub fn add_district(officer: TestClient, name: Name) -> Text {
  officer.send(Server.districts.add(2028, name))
}

test "an officer adds, renames and removes districts" with test_tabs {
  play(() => {
    tab = started().open_tab("/years/2028/districts")
    expect tab.is_visible("No districts yet")
    for name in ["Valley", " coast ", "Hills"] {
      tab.type("New district", name)
      tab.click("Add district")
    }

    tab.click("Rename Valley")
    tab.type("Name", "Bay")
    tab.click("Save")
    tab.click("Remove Hills")
    tab.click("Remove")
    expect table_rows(tab) == ["Bay | No engineer yet", "coast | No engineer yet"]
  })
}

test "a district that's removed and added again starts with a blank form" with test_tabs {
  play(() => {
    officer = shore().officer
    author = engineer("elm", add_district(officer, "Elm"))
    author.save(author.fill_in([(4, 6)], note: "For the harbor."))
    field = author.client.open_tab("/years/2028/ours")
    expect form_values(field) == ["4", "6", "For the harbor."]

    office = officer.open_tab("/years/2028/districts")
    office.click("Remove Elm")
    office.click("Remove")
    expect becomes_true(5s, () => field.is_visible("You have no district for 2028"))

    officer.send(Server.people.set_district(author.user_id, add_district(officer, "Elm")))
    expect becomes_true(5s, () => field.is_visible("Elm's request for 2028"))
    expect form_values(field) == ["0", "0", ""]
  })
}

fn form_values(tab: BrowserTab) -> List<Text> {
  ["Planned 25 kVA pole-mount", "Spares 25 kVA pole-mount", "Note"].map(label => tab.value(label))
}

test "two districts can't have the same name, though one can change its capitals" {
  play(() => {
    officer = started()
    (coast, _) = (add_district(officer, "Côte"), add_district(officer, "Hills"))
    expect add_district(officer, " CÔTE") fails e
      and e.message == "The name CÔTE is already in use."
    expect officer.send(Server.districts.rename(2028, coast, Edit.of("Côte", "hills"))) fails e
      and e.message == "The name hills is already in use."
    expect officer.send(Server.districts.rename(2028, coast, Edit.of("Côte", "CÔTE"))) == "CÔTE"
  })
}

test "a year has room for two hundred districts" {
  play(() => {
    officer = started()
    for number in 1..=200 { _ = add_district(officer, "District {number}") }
    expect add_district(officer, "One more") fails e
      and e.message == "A year can have 200 districts at most."
  })
}
