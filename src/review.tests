import tasks
import test_tabs { css }
import server/scenarios { becomes_true, TestClient, wait }
import ./helpers { table_rows }
import ./main { play }
import ./people { invited }
import ./requests { ShownRequest }
import ./utility { Engineer, small_utility, Utility }

with scenarios

fn shown_request(reader: TestClient, engineer: Engineer, year: Int = 2028) -> ShownRequest {
  reader.send(Server.requests.one(year, engineer.district_id))?.request else panic("it's handed in")
}

pub fn accept_from(officer: TestClient, engineer: Engineer, year: Int = 2028) {
  revision = Seen.of(shown_request(officer, engineer, year).revision)
  officer.send(Server.review.accept(year, engineer.district_id, revision))
}

pub fn return_to(officer: TestClient, engineer: Engineer, year: Int = 2028) {
  revision = Seen.of(shown_request(officer, engineer, year).revision)
  officer.send(Server.review.send_back(year, engineer.district_id, revision, "Too many spares."))
}

// Returns their request, has them hand in `counts`, and accepts those.
pub fn hand_in_again(officer: TestClient, author: Engineer, counts: [(Int, Int)]) {
  return_to(officer, author)
  author.hand_in(counts)
  accept_from(officer, author)
}

test "a request is returned, corrected and accepted" with test_tabs {
  play(() => {
    Utility { officer, ann, .. } = small_utility()
    ann.hand_in([(4, 30), (1, 2)])
    office = officer.open_tab("/years/2028/requests/{ann.district_id}")
    office.click("Return")
    office.type("What should change?", "Thirty is a lot.")
    office.click("Return it")
    expect not office.is_visible("Accept")

    field = ann.client.open_tab("/")
    expect field.has_text(css(".alert"), "Admin returned this request")
      and field.is_visible("Thirty is a lot.")
    expect field.value("Spares 25 kVA pole-mount") == "30"
    field.type("Spares 25 kVA pole-mount", "12")
    field.click("Hand in")
    field.click("Hand it in")

    expect becomes_true(5s, () => office.is_visible("Accept"))
    expect table_rows(office) == ["25 kVA pole-mount | 4 | was 30 12", "50 kVA pole-mount | 1 | 2"]

    // The screen has been open since before these figures came, so the first press is stopped.
    wait(2s)
    office.click("Accept")
    expect office.screen().contains("this has changed since you opened it")
    wait(2s)
    office.click("Accept")
    expect becomes_true(5s, () => field.is_visible("Accepted"))
    expect field.texts(css(".history strong"))
      == ["Accepted by Admin", "Handed in by ann", "Returned by Admin", "Handed in by ann"]
  })
}

test "changes are shown against the last hand-in, and not the first" {
  play(() => {
    Utility { officer, ann, .. } = small_utility()
    for spares in [30, 20] {
      ann.hand_in([(4, spares)])
      return_to(officer, ann)
    }

    ann.hand_in([(4, 12)])
    expect shown_request(officer, ann).lines[0].earlier?.spares == 20
  })
}

test "a returned request closes the others again, and its new draft stays private" {
  play(() => {
    Utility { officer, ann, bo } = small_utility()
    ann.hand_in([(4, 30)])
    bo.hand_in([(1, 1)])
    accept_from(officer, ann)
    return_to(officer, ann)
    expect ann.client.send(Server.requests.list(2028)) is none
    expect ann.client.send(Server.requests.one(2028, bo.district_id)) is none

    ann.save(ann.fill_in([(4, 12)]))
    expect shown_request(officer, ann).lines[0].counts.spares == 30
    expect shown_request(bo.client, ann).history.is_empty()
  })
}

test "a screen that's behind can't accept or return figures that it hasn't shown" {
  play(() => {
    Utility { officer, ann, .. } = small_utility()
    ann.hand_in([(4, 8)])
    seen = Seen.of(shown_request(officer, ann).revision)
    return_to(officer, ann)
    ann.hand_in([(4, 800)])
    expect officer.send(Server.review.accept(2028, ann.district_id, seen)) fails e
      and e.code == "changed_elsewhere"
    expect officer.send(Server.review.send_back(2028, ann.district_id, seen, "No.")) fails e
      and e.code == "changed_elsewhere"
  })
}

test "an officer is stopped once if new figures have come in under their eyes" with test_tabs {
  play(() => {
    Utility { officer, ann, .. } = small_utility()
    (olga, _) = invited("olga", :officer)
    ann.hand_in([(4, 8)])
    tab = olga.open_tab("/years/2028/requests/{ann.district_id}")
    return_to(officer, ann)
    wait(2s)
    ann.hand_in([(4, 800)])
    wait(2s)
    tab.click("Accept")
    expect shown_request(officer, ann).status is :handed_in
    wait(2s)
    tab.click("Accept")
    expect shown_request(officer, ann).status is :accepted
  })
}

test "if one officer accepts as another returns, just one of them does" {
  play(() => {
    simulate(only: [], () => {
      Utility { officer, ann, .. } = small_utility()
      (olga, _) = invited("olga", :officer)
      ann.hand_in([(4, 8)])
      seen = Seen.of(shown_request(officer, ann).revision)
      statuses = tasks.map_index(2, i => if i == 0 {
        officer.post_call(Server.review.accept(2028, ann.district_id, seen)).status()
      } else {
        olga.post_call(Server.review.send_back(2028, ann.district_id, seen, "No.")).status()
      })

      expect statuses.count(status => status == 200) == 1
      expect (shown_request(officer, ann).status is :accepted) == (statuses[0] == 200)
    })
  })
}

test "only a request that's with procurement can be decided" {
  play(() => {
    Utility { officer, ann, .. } = small_utility()
    expect officer.send(Server.review.accept(2028, ann.district_id, Seen.of(0))) fails e
      and e.message == "That district hasn't handed in a request."
    ann.hand_in([(4, 8)])
    return_to(officer, ann)
    expect accept_from(officer, ann) fails e
      and e.message == "That request isn't waiting for review."
    expect return_to(officer, ann) fails e
      and e.message == "That request has already been returned."
  })
}

test "an engineer can't decide, or accept their own request after a promotion" with test_tabs {
  play(() => {
    Utility { officer, ann, .. } = small_utility()
    ann.hand_in([(4, 8)])
    expect not ann.client.open_tab("/years/2028/requests/{ann.district_id}").is_visible("Accept")
    expect accept_from(ann.client, ann) fails e and e.kind is :forbidden
    expect return_to(ann.client, ann) fails e and e.kind is :forbidden

    officer.send(Server.people.set_role(ann.user_id, :officer))
    expect accept_from(ann.client, ann) fails e
      and e.message.contains("another officer has to accept it")
  })
}
