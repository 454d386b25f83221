import test_tabs { css }
import server/scenarios { becomes_true }
import ./districts { add_district }
import ./helpers { table_rows }
import ./main { play }
import ./review { accept_from, return_to }
import ./sizes { remove_size }
import ./utility { engineer, small_utility, Utility }
import ./years { started }

with scenarios

test "an officer sees what has been handed in, and no drafts" with test_tabs {
  play(() => {
    Utility { officer, ann, bo } = small_utility()
    _ = add_district(officer, "Valley")
    ann.hand_in([(4, 6), (1, 2)], note: "For the harbor.")
    bo.save(bo.fill_in([(9, 9)]))
    tab = officer.open_tab("/")
    expect tab.texts(css(".stats dd")) == ["0 of 3", "1", "0", "2"]
    expect table_rows(tab) == [
      "Coast | Waiting for review | Mar 1, 2027 | 5 | 8",
      "Hills | Not handed in",
      "Valley | Not handed in",
    ]

    tab.click("Coast")
    expect table_rows(tab) == ["25 kVA pole-mount | 4 | 6", "50 kVA pole-mount | 1 | 2"]
    expect tab.texts(css(".totals dd")) == ["5", "8"] and tab.is_visible("For the harbor.")
    expect tab.texts(css(".history strong")) == ["Handed in by ann"]
    tab.click("Back to the list")
    tab.click("Hills")
    expect tab.is_visible("Nothing has been handed in")
  })
}

test "a size that's removed drops out of a returned request's totals" with test_tabs {
  play(() => {
    Utility { officer, ann, .. } = small_utility()
    ann.hand_in([(4, 6), (1, 2)])
    return_to(officer, ann)
    remove_size(officer, at: 0)
    tab = officer.open_tab("/")
    expect table_rows(tab)[0] == "Coast | Returned | Mar 1, 2027 | 1 | 2"
    tab.click("Coast")
    expect tab.texts(css(".totals dd")) == ["1", "2"]
  })
}

test "the counts follow each decision" with test_tabs {
  play(() => {
    Utility { officer, ann, bo } = small_utility()
    cy = engineer("cy", add_district(officer, "Valley"))
    for author in [copy ann, copy bo, copy cy] { author.hand_in([(1, 1)]) }
    accept_from(officer, ann)
    accept_from(officer, bo)
    return_to(officer, cy)
    tab = officer.open_tab("/")
    expect tab.texts(css(".stats dd")) == ["2 of 3", "0", "1", "0"]
    expect tab.texts(css("td .badge")) == ["Accepted", "Accepted", "Returned"]
  })
}

test "the other requests open to an engineer as soon as theirs is handed in" with test_tabs {
  play(() => {
    Utility { ann, bo, .. } = small_utility()
    ann.hand_in([(4, 6), (1, 2)])
    tab = bo.client.open_tab("/years/2028/requests/{ann.district_id}")
    expect tab.is_visible("Hand in your request first")
    tab.click("All requests")
    expect tab.is_visible("Hand in your request first")

    bo.hand_in([(0, 3)])
    expect becomes_true(5s, () => table_rows(tab).size == 2)
    tab.visit("/years/2028/requests/{ann.district_id}")
    expect table_rows(tab) == ["25 kVA pole-mount | 4 | 6", "50 kVA pole-mount | 1 | 2"]
    expect tab.count(css(".history")) == 0
  })
}

test "a new year shows an officer what to do first" with test_tabs {
  play(() => {
    tab = started().open_tab("/")
    tab.click("Add the districts")
    expect tab.address() == "/years/2028/districts"
    tab.visit("/years/2031")
    expect tab.is_visible("Planning for 2031 hasn't been started.")
  })
}
