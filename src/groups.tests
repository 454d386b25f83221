import tasks
import test_tabs { BrowserTab, css }
import server/scenarios { TestClient }
import ./districts { add_district }
import ./main { play }
import ./review { return_to }
import ./utility { engineer, small_utility, Utility }

with scenarios

// Adds a group of these districts to 2028, and returns its id.
pub fn add_group(officer: TestClient, name: Name, district_ids: [Text]) -> Text {
  id = officer.send(Server.groups.add(2028, name))
  for district_id in district_ids { officer.send(Server.groups.place(district_id, 2028, id)) }
  id
}

fn columns(tab: BrowserTab) -> List<Text> {
  names = tab.texts(css(".zone h2"))
  List.filled_by(names.size, i => {
    "{names[i]}: {tab.texts(css(".zone:nth-of-type({i + 1}) .district strong")).join(", ")}"
  })
}

test "an officer groups districts by dragging and by menu, and breaks the group up" with test_tabs {
  play(() => {
    Utility { officer, ann, bo } = small_utility()
    cy = engineer("cy", add_district(officer, "Bay"))
    ann.hand_in([(4, 6), (1, 2)])
    bo.hand_in([(0, 5)])
    cy.hand_in([(0, 50)])
    return_to(officer, cy)

    tab = officer.open_tab("/years/2028/groups")
    expect tab.texts(css(".district small")) == ["No figures yet", "8 spares", "5 spares"]
    expect tab.texts(css(".summary .figure")) == ["$14,000", "$24,000", "$10,000"]
    tab.type("New group", "Gulf")
    tab.click("Add group")
    tab.drag(css("strong", text: "Coast"), css("ul[aria-label=Gulf]"))
    tab.click("Choose a group for Bay")
    tab.click(css("[role=menuitemradio]", text: "Gulf"))
    tab.reload()
    expect columns(tab) == ["On their own: Hills", "Gulf: Bay, Coast"]
    expect tab.is_visible("2 districts, 8 spares")

    tab.drag(css("strong", text: "Hills"), css("ul[aria-label=Gulf]"))
    expect tab.texts(css(".summary .figure")) == ["$24,000", "$24,000", "$0"]

    tab.click("Rename Gulf")
    tab.type("Name", "Hurricanes")
    tab.click("Save")
    tab.click("Remove Hurricanes")
    tab.click("Remove")
    expect columns(tab) == ["On their own: Bay, Coast, Hills"]
  })
}

test "a screen that's behind can't use a removed group, or remove one that has grown" {
  play(() => {
    Utility { officer, ann, .. } = small_utility()
    gulf = add_group(officer, "Gulf", [])
    expect add_group(officer, "gulf", []) fails e
      and e.message == "The name gulf is already in use."
    while_empty = Seen.of(officer.send(Server.groups.board(2028)).groups[0])
    officer.send(Server.groups.place(ann.district_id, 2028, gulf))
    expect officer.send(Server.groups.remove(2028, while_empty)) fails e
      and e.code == "changed_elsewhere"

    officer.send(Server.groups.place(ann.district_id, 2028, none))
    officer.send(Server.groups.remove(2028, while_empty))
    expect officer.send(Server.groups.place(ann.district_id, 2028, gulf)) fails e
      and e.message == "That group has been removed."
  })
}

test "moves that are made at once are all kept" {
  play(() => {
    simulate(only: [], () => {
      Utility { officer, ann, bo } = small_utility()
      (gulf, ids) = (add_group(officer, "Gulf", []), [ann.district_id, bo.district_id])
      _ = tasks.map_index(2, i => officer.post_call(Server.groups.place(ids[i], 2028, gulf)))
      expect officer.send(Server.groups.board(2028)).groups[0].district_ids == ids
    })
  })
}
