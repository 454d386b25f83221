import calls { Edit, Seen }
import test_tabs { BrowserTab, css }
import server/scenarios { TestClient }
import ../share/transformers { Rating }
import ./helpers { table_rows }
import ./main { play }
import ./orders { finish_order }
import ./review { accept_from, return_to }
import ./sizes { add_size, remove_size, Supply }
import ./utility { district_with_request, Engineer, engineer, small_utility, Utility }
import ./years { finished_year, start_next_year, started }
import ./requests
import ./people
import ./districts
import ./worksheet

with scenarios

pub data TwoYears {
  officer: TestClient,
  ash: Engineer,
  bay: Engineer,
  cove: Engineer,
  dune: Engineer,
}

// 2029 has just been started. These are the planned units and the spares of 2028, the first year.
//
//   district  25 kVA  50 kVA  status
//   Ash       4, 10   2, 3    accepted
//   Bay       2, 6    0, 0    accepted
//   Cove      0, 0    0, 0    accepted
//   Dune      3, 5    0, 0    returned
pub fn two_years() -> TwoYears {
  officer = started()
  _ = (add_size(officer, 25, 2000), add_size(officer, 50, 3500))
  ash = district_with_request(officer, "Ash", [(4, 10), (2, 3)])
  bay = district_with_request(officer, "Bay", [(2, 6), (0, 0)])
  cove = district_with_request(officer, "Cove", [(0, 0), (0, 0)])
  dune = district_with_request(officer, "Dune", [(3, 5), (0, 0)])
  for author in [copy ash, copy bay, copy cove] { accept_from(officer, author) }
  return_to(officer, dune)
  finish_order(officer)
  start_next_year(officer)
  TwoYears { officer, ash, bay, cove, dune }
}

fn after_ash_hands_in() -> TwoYears {
  years = two_years()
  years.ash.hand_in([(5, 18), (2, 3)], year: 2029)
  years
}

fn open_request(reader: TestClient, author: Engineer, year: Int = 2029) -> BrowserTab {
  reader.open_tab("/years/{year}/requests/{author.district_id}")
}

fn totals(tab: BrowserTab) -> List<Text> { tab.texts(css(".totals :is(dd, small)")) }

fn expect_ashs_request(tab: BrowserTab) {
  expect table_rows(tab) == [
    "25 kVA pole-mount Last year: 4 planned, 10 spares | 5 | 18",
    "50 kVA pole-mount Last year: 2 planned, 3 spares | 2 | 3",
  ]
  expect totals(tab) == ["7", "Last year: 6", "21", "Last year: 13"]
}

// ## The form

test "an engineer starts the next year blank and sealed, beside last year's figures"
    with test_tabs {
  play(() => {
    Utility { officer, ann, bo } = finished_year()
    start_next_year(officer)
    tab = ann.client.open_tab("/")
    expect tab.texts(css(".size-name small"))
      == ["Last year: 4 planned, 6 spares", "Last year: 0 planned, 1 spare"]
    expect tab.value("Spares 25 kVA pole-mount") == "0"
    expect ann.client.send(Server.requests.list(2029)) is none
    expect ann.client.send(Server.requests.list(2028)) is not none
    expect bo.client.send(Server.requests.list(2028)) is none
  })
}

test "a size that's removed and listed again still has last year's figures" {
  play(() => {
    Utility { officer, ann, .. } = finished_year()
    start_next_year(officer)
    small = copy officer.send(Server.sizes.list(2029))[0]
    officer.send(Server.sizes.remove(2029, Seen.of(small)))
    _ = officer.send(Server.sizes.add(2029, Rating { kva: 25, mounting: :pole }, small.supply))
    last_year = ann.client.send(Server.worksheet.open(2029))?.sizes[0].last_year
    expect last_year?.planned == 4 and last_year?.spares == 6
  })
}

test "figures that were returned aren't offered as last year's" {
  play(() => {
    Utility { officer, ann, .. } = small_utility()
    ann.hand_in([(4, 600)])
    return_to(officer, ann)
    finish_order(officer)
    start_next_year(officer)
    expect ann.client.send(Server.worksheet.open(2029))?.sizes.all(size => size.last_year is none)
      == true
  })
}

// ## A request

test "an officer and the district's engineer see last year's figures beside a request"
    with test_tabs {
  play(() => {
    TwoYears { officer, ash, .. } = after_ash_hands_in()
    expect_ashs_request(open_request(officer, ash))
    expect_ashs_request(ash.client.open_tab("/years/2029/ours"))
  })
}

test "a request shows nothing for last year in the first year, or if none was accepted"
    with test_tabs {
  play(() => {
    TwoYears { officer, ash, dune, .. } = two_years()
    dune.hand_in([(4, 10), (2, 3)], year: 2029)
    (author, year) = each((ash, 2028), (dune, 2029))
    for tab in [open_request(officer, author, year), author.client.open_tab("/years/{year}/ours")] {
      expect table_rows(tab) == ["25 kVA pole-mount | 4 | 10", "50 kVA pole-mount | 2 | 3"]
      expect totals(tab) == ["6", "13"] and not tab.screen().contains("Last year")
    }
  })
}

test "an accepted request for nothing shows zeros" with test_tabs {
  play(() => {
    TwoYears { officer, cove, .. } = two_years()
    cove.hand_in([(1, 2), (0, 0)], year: 2029)
    tab = open_request(officer, cove)
    expect table_rows(tab)[0] == "25 kVA pole-mount Last year: 0 planned, 0 spares | 1 | 2"
    expect totals(tab) == ["1", "Last year: 0", "2", "Last year: 0"]
  })
}

test "sizes are matched by rating and mounting, and the totals keep a size that was removed"
    with test_tabs {
  play(() => {
    TwoYears { officer, ash, .. } = two_years()
    supply = Supply { price: 4000, stock: 0 }
    remove_size(officer, at: 1, year: 2029)
    _ = officer.send(Server.sizes.add(2029, Rating { kva: 75, mounting: :pole }, supply))
    ash.hand_in([(5, 18), (1, 1)], year: 2029)
    tab = open_request(officer, ash)
    expect table_rows(tab) == [
      "25 kVA pole-mount Last year: 4 planned, 10 spares | 5 | 18",
      "75 kVA pole-mount Last year: 0 planned, 0 spares | 1 | 1",
    ]
    expect totals(tab) == ["6", "Last year: 6", "19", "Last year: 13"]

    _ = officer.send(Server.sizes.add(2029, Rating { kva: 50, mounting: :pole }, supply))
    _ = officer.send(Server.sizes.add(2029, Rating { kva: 25, mounting: :pad }, supply))
    tab.reload()
    expect table_rows(tab)[1] == "50 kVA pole-mount Last year: 2 planned, 3 spares | 0 | 0"
    expect table_rows(tab)[3] == "25 kVA pad-mount Last year: 0 planned, 0 spares | 0 | 0"
    expect totals(tab) == ["6", "Last year: 6", "19", "Last year: 13"]
  })
}

test "a request that's handed in again is marked against the last hand-in, and not last year"
    with test_tabs {
  play(() => {
    TwoYears { officer, ash, .. } = after_ash_hands_in()
    return_to(officer, ash, 2029)
    ash.hand_in([(5, 12), (2, 3)], year: 2029)
    expect table_rows(open_request(officer, ash)) == [
      "25 kVA pole-mount Last year: 4 planned, 10 spares | 5 | was 18 12",
      "50 kVA pole-mount Last year: 2 planned, 3 spares | 2 | 3",
    ]
  })
}

// ## The list

fn headings(tab: BrowserTab) -> List<Text> { tab.texts(css("thead th")) }

// Each district's name, and what's in last year's two columns.
fn last_years_columns(tab: BrowserTab) -> List<Text> {
  expect headings(tab)[5..] == ["Planned last year", "Spares last year"]
  List.filled_by(tab.count(css("tbody tr")), row => {
    cells = tab.texts(css("tbody tr:nth-of-type({row + 1}) > *"))
    "{cells[0]}: {cells[5]}/{cells[6]}"
  })
}

const why_hidden =
  "Last year's figures are hidden, since your district has no request handed in for 2028."

const as_accepted: List<Text> = ["Ash: 6/13", "Bay: 2/6", "Cove: 0/0", "Dune: /"]

test "the list has last year's totals, even for a district that hasn't handed in" with test_tabs {
  play(() => {
    tab = after_ash_hands_in().officer.open_tab("/years/2029")
    expect last_years_columns(tab) == as_accepted
    expect table_rows(tab)[0] == "Ash | Waiting for review | Mar 1, 2027 | 7 | 21 | 6 | 13"
  })
}

test "last year's columns sort by number, with the blanks last" with test_tabs {
  play(() => {
    tab = after_ash_hands_in().officer.open_tab("/years/2029")
    column = each("Planned last year", "Spares last year")
    tab.click(column)
    expect last_years_columns(tab) == ["Cove: 0/0", "Bay: 2/6", "Ash: 6/13", "Dune: /"]
    tab.click(column)
    expect last_years_columns(tab) == as_accepted
  })
}

test "the first year's list has no columns for last year" with test_tabs {
  play(() => {
    tab = after_ash_hands_in().officer.open_tab("/years/2029")
    tab.click("Spares last year")
    tab.click("Year 2029")
    tab.click("2028 (final)")
    expect headings(tab) == ["District", "Status", "Handed in", "Planned", "Spares"]
    tab.resize(390, 800)
    expect tab.texts(css("option")).any(choice => choice.contains("Spares"))
    expect not tab.texts(css("option")).any(choice => choice.contains("last year"))
  })
}

test "another district's engineer sees last year's figures once they've handed in" with test_tabs {
  play(() => {
    TwoYears { ash, bay, .. } = after_ash_hands_in()
    expect bay.client.send(Server.requests.list(2029)) is none
    expect bay.client.send(Server.requests.one(2029, ash.district_id)) is none
    bay.hand_in([(1, 7), (0, 0)], year: 2029)
    expect_ashs_request(open_request(bay.client, ash))
    list = bay.client.open_tab("/years/2029")
    expect last_years_columns(list) == as_accepted and not list.is_visible(why_hidden)
  })
}

test "a renamed district keeps its figures, and one that's added again has none" with test_tabs {
  play(() => {
    TwoYears { officer, ash, .. } = after_ash_hands_in()
    _ = officer.send(Server.districts.rename(2029, ash.district_id, Edit.of("Ash", "Alder")))
    bay = copy officer.send(Server.districts.list(2029))[1]
    officer.send(Server.districts.remove(2029, Seen.of(bay)))
    _ = officer.send(Server.districts.add(2029, "Bay"))
    expect last_years_columns(officer.open_tab("/years/2029"))
      == ["Alder: 6/13", "Bay: /", "Cove: 0/0", "Dune: /"]
  })
}

test "only the year just before counts" with test_tabs {
  play(() => {
    TwoYears { officer, ash, .. } = after_ash_hands_in()
    accept_from(officer, ash, 2029)
    finish_order(officer, 2029)
    start_next_year(officer, finished: 2029)
    expect last_years_columns(officer.open_tab("/years/2030"))
      == ["Ash: 7/21", "Bay: /", "Cove: /", "Dune: /"]
    expect last_years_columns(officer.open_tab("/years/2029")) == as_accepted
  })
}

// ## A year that's sealed

test "an engineer who had no request handed in last year gets no figures for it, and is told why"
    with test_tabs {
  play(() => {
    TwoYears { officer, ash, bay, dune, .. } = after_ash_hands_in()

    // Dune's request was returned. Bay's engineer did see 2028, but has moved to a new district.
    elm = officer.send(Server.districts.add(2029, "Elm"))
    officer.send(Server.people.set_district(bay.user_id, elm))
    reader = each(dune, Engineer { ..bay, district_id: elm })
    reader.hand_in([(1, 1), (0, 0)], year: 2029)
    tab = reader.client.open_tab("/years/2029")
    expect last_years_columns(tab) == ["Ash: /", "Bay: /", "Cove: /", "Dune: /", "Elm: /"]
    expect tab.is_visible(why_hidden)
    tab.click("Ash")
    expect table_rows(tab) == ["25 kVA pole-mount | 5 | 18", "50 kVA pole-mount | 2 | 3"]
    expect totals(tab) == ["7", "21"] and tab.is_visible(why_hidden)
    expect not open_request(officer, ash).is_visible(why_hidden)
  })
}

test "nothing is said to be hidden in the first year, or in one that hasn't been started" {
  play(() => {
    dune = two_years().dune
    year = each(2028, 2030, Int.min_value())
    expect not dune.client.send(Server.requests.is_last_year_sealed(year))
  })
}
