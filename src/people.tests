import test_tabs { open_tab }
import server/scenarios { TestClient, anonymous, becomes_true, checkpoint, wait }
import ./account { joined, mailed_code, signed_in }
import ./districts { add_district }
import ./helpers { table_rows }
import ./main { play }
import ./people
import ./reset
import ./roles { Role }
import ./shore { shore }
import ./utility { small_utility, Utility }
import ./years { started }
import ./worksheet

// Returns someone whom the admin has invited, and their account's id.
pub fn invited(name: Str, role: Role = :engineer, district_id: Text? = none) -> (TestClient, Text) {
  (admin, since) = (signed_in("admin"), checkpoint())
  admin.send(Server.people.invite(name, "{name}@example.com", role, district_id))
  anonymous().send(Server.reset.set_password(mailed_code(name, since), "a-password"))
  (signed_in(name), id_of(admin, name))
}

pub fn id_of(staff: TestClient, name: Str) -> Text {
  everyone = staff.send(Server.people.list())
  copy (everyone.first_where(it => it.email == "{name}@example.com") else panic("not listed")).id
}

test "an admin invites someone as an officer, demotes them, and disables them"
    with scenarios, test_tabs {
  play(() => {
    (office, since) = (signed_in("admin").open_tab("/account"), checkpoint())
    office.click("People")
    office.click("Invite someone")
    office.type("Their name", "ann")
    office.type("Their email", "ann@example.com")
    office.type("Their role", "officer")
    office.click("Invite")
    anonymous().send(Server.reset.set_password(mailed_code("ann", since), "a-password"))

    ann = signed_in("ann")
    expect ann.send(Server.people.list()).size == 2
    office.click("Change ann@example.com")
    office.click("Make engineer")
    expect ann.send(Server.people.list()) fails e and e.kind is :forbidden
    office.click("Change ann@example.com")
    office.click("Disable")
    expect ann.send(Server.people.list()) fails e and e.kind is :signed_out
  })
}

test "an officer can't give a role, or change their equals or an admin" with scenarios {
  play(() => {
    ((ann, _), _) = (invited("ann", :officer), invited("bo", :officer))
    inviting = Server.people.invite("cy", "cy@example.com", :officer)
    expect ann.send(inviting) fails e and e.kind is :forbidden
    for person in ann.send(Server.people.list()) {
      expect ann.send(Server.people.set_disabled(person.id, true)) fails e and e.kind is :forbidden
    }
  })
}

test "an admin can disable another, even the first, but not themselves" with scenarios {
  play(() => {
    ((ann, ann_id), first) = (invited("ann", :admin), signed_in("admin"))
    ann.send(Server.people.set_disabled(id_of(ann, "admin"), true))
    expect first.send(Server.people.list()) fails e and e.kind is :signed_out
    expect ann.send(Server.people.set_disabled(ann_id, true)) fails e and e.kind is :forbidden
  })
}

test "an officer gives districts to an invitee and to someone who joined"
    with scenarios, test_tabs {
  play(() => {
    officer = started()
    (coast, _, _) = (add_district(officer, "Coast"), add_district(officer, "Hills"), joined("bo"))
    tab = officer.open_tab("/people")
    tab.click("Invite someone")
    tab.type("Their name", "ann")
    tab.type("Their email", "ann@example.com")
    tab.type("Their district", coast)
    tab.click("Invite")
    expect tab.texts("District of ann@example.com") == ["Coast"]
    tab.click("District of bo@example.com")
    tab.click(test_tabs.role(:option, "Hills"))
    tab.click("Districts")
    expect table_rows(tab) == ["Coast | ann", "Hills | bo"]

    tab.visit("/people")
    tab.click("District of ann@example.com")
    tab.click(test_tabs.role(:option, "No district"))
    tab.click("Districts")
    expect table_rows(tab) == ["Coast | No engineer yet", "Hills | bo"]
  })
}

test "an invitation that's withdrawn leaves every screen, ends its link and frees its address"
    with scenarios, test_tabs {
  play(() => {
    (dune, (olga, _)) = (shore().dune, invited("olga", :officer))
    since = checkpoint()
    olga.send(Server.people.invite("Eve", "eve@example.com", :engineer, dune.district_id))
    code = mailed_code("eve", since)
    tab = olga.open_tab("/years/2028/districts")
    expect table_rows(tab)[3] == "Dune | dune, Eve"

    tab.click(test_tabs.css("nav a", text: "People"))
    tab.click("Change eve@example.com")
    tab.click("Withdraw invitation")
    expect not tab.screen().contains("eve@example.com")
    tab.click("Districts")
    expect table_rows(tab)[3] == "Dune | dune"
    expect anonymous().send(Server.reset.set_password(code, "a-password")) fails _

    (eve, _) = invited("eve", district_id: dune.district_id)
    expect eve.send(Server.worksheet.open(2028))?.district == "Dune"
  })
}

test "an officer who arrows past a district doesn't show its draft to the engineer"
    with scenarios, test_tabs {
  play(() => {
    Utility { officer, ann, .. } = small_utility()
    ann.save(ann.fill_in([(4, 6)], note: "The harbor is being rebuilt."))
    (field, office) = (joined("cy").open_tab("/"), officer.open_tab("/people"))
    office.focus("District of cy@example.com")

    // The first press opens the list.
    for _ in 0..3 {
      office.press("down")
      wait(1s)
    }

    office.press("enter")
    expect becomes_true(5s, () => field.is_visible("Hills's request for 2028"))
    expect not field.received_text().contains("harbor")
  })
}

test "only an engineer works in a district, and only while it exists" with scenarios {
  play(() => {
    officer = started()
    coast = add_district(officer, "Coast")
    ((_, ann_id), (_, bo_id)) =
      (invited("ann", district_id: coast), invited("bo", district_id: coast))
    officer.send(Server.people.set_role(ann_id, :officer))
    expect officer.send(Server.people.set_district(ann_id, coast)) fails e
      and e.message == "Only an engineer can work in a district."

    listed = copy officer.send(Server.districts.list(2028))[0]
    expect listed.engineers == ["bo"]
    officer.send(Server.districts.remove(2028, calls.Seen.of(listed)))
    expect officer.send(Server.people.list()).all(person => person.district_id is none)
    expect officer.send(Server.people.set_district(bo_id, coast)) fails e
      and e.message == "That district has been removed."
  })
}

test "an engineer who is disabled leaves their district" with scenarios {
  play(() => {
    officer = started()
    (_, ann_id) = invited("ann", district_id: add_district(officer, "Coast"))
    officer.send(Server.people.set_disabled(ann_id, true))
    expect officer.send(Server.districts.list(2028))[0].engineers.is_empty()
  })
}

test "an engineer who is disabled can't be given a district" with scenarios, test_tabs {
  play(() => {
    Utility { officer, ann, .. } = small_utility()
    officer.send(Server.people.set_disabled(ann.user_id, true))
    expect officer.send(Server.people.set_district(ann.user_id, ann.district_id)) fails e
      and e.message == "Enable their account first."
    expect officer.open_tab("/people").count("District of ann@example.com") == 0
  })
}

type Change = post(is_posted: Bool) | disable(is_disabled: Bool) | give_role(Role) | invite(Role)

test "after any changes to an account, a district lists just the engineer who can work in it" (
  has_accepted: Bool,
  changes: [Change; 30],
) with scenarios {
  set_time_limit(5m)
  play(() => {
    admin = started()
    coast = add_district(admin, "Coast")
    if has_accepted {
      _ = invited("ann")
    } else {
      admin.send(Server.people.invite("ann", "ann@example.com", :engineer))
    }

    id = id_of(admin, "ann")
    for change in changes {
      // Some of these are refused, and what's left has to be right either way.
      reply = admin.post_call(match change {
        :post(is_posted) => Server.people.set_district(id, if is_posted { coast } else { none })
        :disable(is_disabled) => Server.people.set_disabled(id, is_disabled)
        :give_role(role) => Server.people.set_role(id, role)
        :invite(role) => Server.people.invite(
          "ann",
          "ann@example.com",
          role,
          if role is :engineer { coast } else { none },
        )
      })

      expect reply.status() < 500
      ann = admin.send(Server.people.list()).first_where(person => person.id == id) else never
      can_work = ann.role is :engineer and not ann.is_disabled
      is_listed = admin.send(Server.districts.list(2028))[0].engineers == ["ann"]
      expect can_work or not is_listed
      if change is :post(is_posted) { expect is_listed == (is_posted and can_work) }
    }
  })
}
