// The count of days until requests are due keeps up with the reader's calendar.
import test_tabs { BrowserTab, css, open_blank_tab }
import server/scenarios { becomes_true, wait }
import ./main { play }
import ./review { return_to }
import ./shore { shore }
import ./utility { small_utility, Utility }
import ./years { move_due }

with scenarios, test_tabs

fn says(tab: BrowserTab, words: Str) -> Bool {
  tab.texts(css(".due")) == [words]
    and tab.count(css(".due.danger")) == if words.starts_with("Was") { 1 } else { 0 }
}

test "a tab that's left open counts the days down, and keeps what was typed" {
  set_time_limit(3m)
  play(() => {
    (is_form, is_in_front) = (each(true, false), each(true, false))
    year = shore()
    move_due(year.officer, "2027-04-30", "2027-03-03")
    return_to(year.officer, year.dune)
    tab = if is_form {
      year.dune.client.open_tab("/years/2028/ours")
    } else {
      year.officer.open_tab("/years/2028")
    }

    if is_form { tab.type("Spares 25 kVA pole-mount", "7") }
    expect says(tab, "Due Mar 3, 2027, in 2 days")

    for words in ["Due Mar 3, 2027, tomorrow", "Due Mar 3, 2027, today", "Was due Mar 3, 2027"] {
      if not is_in_front { tab.hide() }
      wait(24h)
      if not is_in_front { tab.show() }
      expect says(tab, words)
    }

    move_due(year.officer, "2027-03-03", "2027-03-04")
    expect becomes_true(1m, () => says(tab, "Due Mar 4, 2027, today"))
    if is_form { expect tab.value("Spares 25 kVA pole-mount") == "7" }
  })
}

// How long it is from a scene's start, at 09:00 UTC on March 1, to midnight there.
table Place | zone: Str             | minutes_left: Int {
  london    | "Europe/London"       | 900
  seattle   | "America/Los_Angeles" | 1380
  delhi     | "Asia/Kolkata"        | 570
  kiribati  | "Pacific/Kiritimati"  | 60
}

test "every screen's count turns within a minute of the reader's midnight, even offline" {
  set_time_limit(5m)
  play(() => {
    (place, screen, is_offline) = (each(Place.all), each("", "/ours"), each(false, true))
    Utility { officer, ann, .. } = small_utility()
    move_due(officer, "2027-04-30", "2027-03-01")
    open_blank_tab(browser: "there").set_time_zone(place.zone)
    tab = ann.client.open_tab("/years/2028{screen}", browser: "there")
    wait(1m * (place.minutes_left - 1))
    if is_offline { tab.set_network(:offline) }
    expect says(tab, "Due Mar 1, 2027, today")
    wait(2m)
    expect says(tab, "Was due Mar 1, 2027")
  })
}
