import test_tabs { css }
import server/scenarios { TestClient, wait }
import ./account { joined, signed_in }
import ./main { play }

with scenarios

pub fn day(text: Str) -> time.Date { time.Date.parse(text) else panic("that's a date") }

// Starts planning for 2028, and returns the admin, who is an officer too. Scenes begin on
// 2027-03-01.
pub fn started() -> TestClient {
  officer = signed_in("admin")
  officer.send(Server.years.start_first(2028, day("2027-04-30")))
  officer
}

test "an officer starts the first year, and moves its due date" with test_tabs {
  play(() => {
    tab = signed_in("admin").open_tab("/")
    expect tab.value("Year to plan for") == "2028"
    tab.type("Requests are due", "2027-02-27")
    tab.click("Start planning")
    expect tab.is_visible("That day has passed.")
    tab.type("Requests are due", "2027-04-30")
    tab.click("Start planning")
    expect tab.address() == "/years/2028"
    expect tab.texts(css(".due")) == ["Due Apr 30, 2027, in 60 days"]

    tab.click("Change due date")
    tab.type("Requests are due", "2027-03-02")
    tab.click("Save")
    expect tab.texts(css(".due")) == ["Due Mar 2, 2027, tomorrow"]
    wait(72h)
    tab.reload()
    expect tab.texts(css(".due")) == ["Was due Mar 2, 2027"]
  })
}

test "the first year is a near one, and is only started once" {
  play(() => {
    officer = signed_in("admin")
    expect officer.send(Server.years.start_first(each(2026, 2030), day("2027-04-30"))) fails e
      and e.message == "Choose a year from 2027 to 2029."
    _ = started()
    expect officer.send(Server.years.start_first(2029, day("2027-04-30"))) fails e
      and e.message == "Someone has already started planning."
  })
}

test "a due date can't be moved into the past, or by an engineer" {
  play(() => {
    officer = started()
    move_to_february = Server.years.set_due(2028, Edit.of(day("2027-04-30"), day("2027-02-27")))
    expect officer.send(move_to_february) fails e and e.message == "That day has passed."
    expect joined("ann").send(move_to_february) fails e and e.kind is :forbidden
  })
}
