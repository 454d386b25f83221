import calls { Seen }
import tasks
import test_tabs { css }
import server/scenarios { becomes_true, kill, start, wait }
import ./account { joined }
import ./helpers { table_rows }
import ./main { play }
import ./sizes { add_size, remove_size }
import ./utility { Engineer, engineer, small_utility, Utility }
import ./people
import ./districts { add_district }
import ./years { move_due, started }

with scenarios

test "an engineer's draft adds up as it's typed, and outlasts a restart" with test_tabs {
  play(() => {
    ann = small_utility().ann
    tab = ann.client.open_tab("/")
    expect tab.texts(css("h1")) == ["Coast's request for 2028"]
    tab.type("Planned 25 kVA pole-mount", "4")
    tab.type("Spares 25 kVA pole-mount", "6")
    tab.type("Planned 50 kVA pole-mount", "1")
    tab.type("Spares 50 kVA pole-mount", "2.5")
    tab.click("Save draft")
    expect ann.draft().lines[0].planned == 0
    tab.type("Spares 50 kVA pole-mount", "2")
    expect tab.texts(css(".totals dd")) == ["5", "8"]
    tab.click("Save draft")
    expect tab.is_visible("Your draft is saved.") and tab.is_visible("Saved by ann now")

    kill()
    start([])
    expect ann.draft().lines.map(line => (line.planned, line.spares)) == [(4, 6), (1, 2)]
  })
}

test "a size that's added meanwhile joins the form, and what was typed stays" with test_tabs {
  play(() => {
    utility = small_utility()
    tab = utility.ann.client.open_tab("/")
    tab.type("Spares 50 kVA pole-mount", "7")
    _ = add_size(utility.officer, 37.5, 2600)
    expect becomes_true(5s, () => tab.is_visible("37.5 kVA pole-mount"))
    tab.type("Spares 37.5 kVA pole-mount", "1")

    // Both of them have changed the new row, so the first press is stopped to ask which stands.
    tab.click("Save draft")
    tab.click("Keep mine")
    tab.click("Save draft")
    expect utility.ann.draft().lines.map(line => line.spares) == [0, 1, 7]
  })
}

test "a size that's removed meanwhile leaves the form, with what was typed for it" with test_tabs {
  play(() => {
    Utility { officer, ann, .. } = small_utility()
    tab = ann.client.open_tab("/")
    tab.type("Spares 25 kVA pole-mount", "7")
    tab.type("Spares 50 kVA pole-mount", "9")
    remove_size(officer, at: 0)
    expect becomes_true(5s, () => not tab.is_visible("25 kVA pole-mount"))
    expect tab.texts(css(".totals dd")) == ["0", "9"]

    // The first press is stopped, to say that the form has changed.
    for _ in 0..2 {
      wait(1s)
      tab.click("Save draft")
    }

    expect ann.draft().lines.map(line => line.spares) == [9]
  })
}

test "a size that's removed before any typing doesn't stop the first save" with test_tabs {
  play(() => {
    Utility { officer, ann, .. } = small_utility()
    tab = ann.client.open_tab("/")
    remove_size(officer, at: 0)
    wait(2s)
    tab.type("Spares 50 kVA pole-mount", "9")
    tab.click("Save draft")
    expect ann.draft().lines.map(line => line.spares) == [9]
  })
}

test "two engineers share a draft, and neither overwrites the other unseen" {
  play(() => {
    ann = small_utility().ann
    cy = engineer("cy", ann.district_id)
    from_old_screen = cy.fill_in([(9, 9)])
    ann.save(ann.fill_in([(4, 6)]))
    expect cy.save(from_old_screen) fails e and e.code == "changed_elsewhere"
    expect cy.draft().lines[0].spares == 6
  })
}

test "nobody else can fill in a district's draft, even someone who has just left it" {
  play(() => {
    Utility { officer, ann, bo } = small_utility()
    saving = Server.worksheet.save(2028, ann.district_id, ann.fill_in([(4, 6)]))
    officer.send(Server.people.set_district(ann.user_id, bo.district_id))
    for outsider in [copy officer, copy bo.client, copy ann.client, joined("mal")] {
      expect outsider.send(saving) fails e
        and e.message == "Only that district's engineers can work on its request."
    }
  })
}

test "a draft can't name a size twice, or one that isn't listed" {
  play(() => {
    ann = small_utility().ann
    var needs = ann.draft()
    needs.lines[1].size_id = each(copy needs.lines[0].size_id, "made-up")
    expect ann.save(Edit.of(ann.draft(), needs)) fails e and e.kind is :invalid
  })
}

test "a size that's removed leaves the draft, and the other figures stay" {
  play(() => {
    Utility { officer, ann, .. } = small_utility()
    ann.save(ann.fill_in([(4, 6), (1, 2)]))
    remove_size(officer, at: 0)
    expect ann.draft().lines.map(line => (line.planned, line.spares)) == [(1, 2)]
  })
}

test "someone with no district is told how to get one" with test_tabs {
  play(() => {
    _ = small_utility()
    expect joined("cy").open_tab("/").is_visible("You have no district for 2028")
  })
}

test "there's no form until a size is listed, and then it comes with no reload" with test_tabs {
  play(() => {
    officer = started()
    tab = engineer("ann", add_district(officer, "Coast")).client.open_tab("/")
    expect tab.is_visible("There's nothing to ask for yet") and not tab.is_visible("Hand in")
    _ = add_size(officer, 25, 2000)
    expect becomes_true(5s, () => tab.is_visible("Hand in"))
    expect tab.value("Planned 25 kVA pole-mount") == "0"
      and tab.value("Spares 25 kVA pole-mount") == "0"
  })
}

// ## Handing in

fn history_size(ann: Engineer) -> Int {
  ann.client.send(Server.worksheet.open(2028))?.request?.history.size else 0
}

test "what's typed is handed in once, whatever the network does" with test_tabs {
  play(() => {
    ann = small_utility().ann
    tab = ann.client.open_tab("/")
    tab.type("Planned 25 kVA pole-mount", "4")
    tab.type("Spares 50 kVA pole-mount", "6")
    tab.type("Note", "The harbor is being rebuilt.")
    tab.click("Hand in")
    tab.click("Keep editing")
    expect history_size(ann) == 0

    tab.click("Hand in")
    tab.set_network(each(:ok, :lost_reply(1)))
    tab.click("Hand it in")
    expect becomes_true(45s, () => tab.is_visible("Waiting for review"))
    expect table_rows(tab) == ["25 kVA pole-mount | 4 | 0", "50 kVA pole-mount | 0 | 6"]
    expect tab.is_visible("The harbor is being rebuilt.") and not tab.is_visible("Save draft")
    expect history_size(ann) == 1

    // No unsaved draft is left behind on the device.
    handed_in = tab.screen()
    tab.reload()
    expect tab.screen() == handed_in and not handed_in.lower_ascii().contains("draft")
  })
}

test "a request that has been handed in can't be changed" {
  play(() => {
    ann = small_utility().ann
    ann.hand_in([(4, 6)])
    refusal = "This request has been handed in. To change it, ask procurement to return it."
    expect ann.save(ann.fill_in([(4, 9)])) fails e and e.message == refusal
    expect ann.hand_in([(4, 9)]) fails e and e.message == refusal
  })
}

test "of two engineers who hand in at once, just one succeeds" {
  play(() => {
    simulate(only: [], () => {
      ann = small_utility().ann
      team = [copy ann, engineer("cy", ann.district_id)]
      sent = [1, 2].map(count => Server.worksheet.hand_in(2028, ann.district_id, ann.fill_in([
        (count, 0),
      ])))
      replies = tasks.map_index(2, i => team[i].client.post_call(sent[i]))
      expect replies.count(reply => reply.status() == 200) == 1 and history_size(ann) == 1
      expect replies[ann.draft().lines[0].planned - 1].status() == 200
    })
  })
}

test "a request is handed in once, even if the server crashes or its disk fails" {
  play(() => {
    ann = small_utility().ann
    same_call = ann.client.with_header("idempotency-key", "hand-in")
    handing_in = Server.worksheet.hand_in(2028, ann.district_id, ann.fill_in([(4, 6)]))
    _ = simulate(() => same_call.post_call(handing_in))
    _ = same_call.send(handing_in)
    expect history_size(ann) == 1
  })
}

test "a request is still taken after its due date" {
  play(() => {
    Utility { officer, ann, .. } = small_utility()
    move_due(officer, "2027-04-30", "2027-03-01")
    wait(72h)
    ann.hand_in([(4, 6)])
    expect history_size(ann) == 1
  })
}

test "what a request asks for stays in the plan" {
  play(() => {
    Utility { officer, ann, .. } = small_utility()
    ann.hand_in([each((1, 0), (0, 1)), (0, 0)])
    (sizes, districts) =
      (officer.send(Server.sizes.list(2028)), officer.send(Server.districts.list(2028)))
    expect officer.send(Server.sizes.remove(2028, Seen.of(sizes[0]))) fails e
      and e.message == "Coast has asked for that size. Return its request first."
    expect officer.send(Server.districts.remove(2028, Seen.of(districts[0]))) fails e
      and e.message == "Coast has handed in a request, so it has to stay."
    officer.send(Server.sizes.remove(2028, Seen.of(sizes[1])))
  })
}
