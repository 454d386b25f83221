// A page follows other people's changes, so the server can't tell that an officer hasn't read one.
// The page has to stop their next press itself.
import test_tabs { BrowserTab }
import server/scenarios { stored_rows, wait }
import ./groups { add_group }
import ./main { play }
import ./orders { finish_order, reopen_order }
import ./people { invited }
import ./review { return_to }
import ./sizes { change_supply }
import ./utility { small_utility, Utility }

table Decision    | screen: Str | button: Str {
  accept          | "requests"  | "Accept"
  send_back       | "requests"  | "Return"
  make_final      | "order"     | "Make final"
  reopen          | "order"     | "Reopen"
  remove_size     | "sizes"     | "Remove 25 kVA pole-mount"
  remove_district | "districts" | "Remove Hills"
  remove_group    | "groups"    | "Remove Gulf"
}

fn Decision.press(self, tab: BrowserTab) {
  tab.click(@button)
  match self {
    :accept => {}
    :send_back => {
      tab.type("What should change?", "Too many spares.")
      tab.click("Return it")
    }
    :make_final => tab.click("Make it final")
    :reopen => tab.click("Reopen it")
    :remove_size | :remove_district | :remove_group => tab.click("Remove")
  }

  if tab.is_visible("Cancel") { tab.click("Cancel") }
}

// Whatever a colleague does, the open screen has time to draw it.
fn meanwhile(act: fn()) {
  act()
  wait(2s)
}

test "every decision is stopped once by a change, even if its button was gone for a while"
    with scenarios, test_tabs {
  set_time_limit(5m)
  play(() => {
    (decision, is_locked_meanwhile) = (each(Decision.all), each(false, true))
    Utility { officer, ann, bo } = small_utility()
    ((olga, _), gulf) = (invited("olga", :officer), add_group(officer, "Gulf", []))
    is_review = decision.screen == "requests"
    if is_review { ann.hand_in([(4, 8)]) }
    if decision is :reopen { finish_order(officer) }
    tab = olga.open_tab(
      "/years/2028/{decision.screen}{if is_review { "/{ann.district_id}" } else { "" }}"
    )

    meanwhile(() => match decision {
      :accept | :send_back => return_to(officer, ann)
      :make_final | :remove_size => change_supply(officer, stock: 9)
      :reopen => reopen_order(officer)
      :remove_district => officer.send(Server.people.set_district(ann.user_id, bo.district_id))
      :remove_group => officer.send(Server.groups.regroup(2028, ann.district_id, none, gulf))
    })

    if is_locked_meanwhile {
      meanwhile(() => finish_order(officer))
      meanwhile(() => reopen_order(officer))
    }

    if is_review { meanwhile(() => ann.hand_in([(4, 800)])) }
    if decision is :reopen { meanwhile(() => finish_order(officer)) }

    before = stored_rows()
    decision.press(tab)
    expect stored_rows() == before
    wait(2s)
    decision.press(tab)
    expect stored_rows() != before
  })
}

test "a removal's confirmation closes if the order is made final, and the officer is told"
    with scenarios, test_tabs {
  play(() => {
    decision = each(Decision.remove_size, :remove_district, :remove_group)
    officer = small_utility().officer
    _ = add_group(officer, "Gulf", [])
    tab = invited("olga", :officer).0.open_tab("/years/2028/{decision.screen}")
    tab.click(decision.button)
    meanwhile(() => finish_order(officer))
    expect not tab.is_visible("Cancel")
    expect tab.is_visible("This page changed before you could answer “{decision.button}?”")
  })
}
