// Figures that count a waiting request are never shown or downloaded as the order, and the accepted
// order is never called a preview.
import test_tabs { BrowserTab, css }
import server/scenarios { becomes_true, stored_rows, wait }
import ./main { play }
import ./people { invited }
import ./review { accept_from, return_to }
import ./shore { Shore, shore }
import ./sizes { change_supply }
import ./orders { finish_order, reopen_order, shown_order }

with scenarios, test_tabs

const switch = "Include those waiting for review"

fn with_dune_waiting(planned: Int, spares: Int) -> Shore {
  year = shore()
  return_to(year.officer, year.dune)
  year.dune.hand_in([(planned, spares)])
  year
}

fn cost(tab: BrowserTab) -> Text { tab.texts(css(".summary .figure"))[0] }

// The file's name, and the units that it orders.
fn download(tab: BrowserTab) -> (Text, Text) {
  tab.click("Export")
  tab.click("Download as CSV")
  file = tab.downloads().last() else never
  (file.name, file.text().replace("\"", "").lines()[1].split(',').list()[4])
}

// ## What the figures are called

test "switching the preview off shows the order, though the server's answer is late" {
  play(() => {
    tab = with_dune_waiting(100, 200).officer.open_tab("/years/2028/order")
    tab.click(switch)
    is_offline = each(true, false)
    if is_offline {
      tab.set_network(:offline)
    } else {
      tab.set_network(:late_reply(3s), only: "orders/show", optional: true)
    }

    tab.click(switch)
    expect cost(tab) == "$40,000" and tab.texts(css("h1")) == ["Order for 2028"]
    expect download(tab) == ("transformers-2028-draft.csv", "20")
    expect tab.is_enabled(switch) and not tab.is_checked(switch)

    if is_offline { wait(1m) }
    tab.set_network(:ok)
    expect becomes_true(10s, () => cost(tab) == "$40,000")
    expect tab.texts(css("h1")) == ["Order for 2028"] and tab.is_visible("Make final")
    expect tab.is_visible("Not counted: Dune (waiting for review).")
  })
}

test "the order isn't called a preview before the preview has come" {
  play(() => {
    tab = with_dune_waiting(100, 200).officer.open_tab("/years/2028/order")
    if each(true, false) {
      tab.set_network(:offline)
    } else {
      tab.set_network(:late_reply(3s), only: "orders/show")
    }

    tab.click(switch)
    expect cost(tab) == "$40,000" and tab.texts(css("h1")) == ["Order for 2028"]
    expect download(tab) == ("transformers-2028-draft.csv", "20")

    wait(1m)
    tab.set_network(:ok)
    expect becomes_true(10s, () => cost(tab) == "$626,000")
    expect tab.texts(css("h1")) == ["Preview of the order for 2028"]
  })
}

type Step = flip | go_offline | go_online | answer_late | pause | return_or_hand_in

// Dune's request is only ever waiting or returned, so the cost alone says which figures these are.
fn expect_names_to_fit(tab: BrowserTab) {
  // The download is first, since a late answer may come while its menu opens.
  file = download(tab)
  is_preview = cost(tab) != "$40,000"
  expect tab.title().starts_with("Preview") == is_preview
  if is_preview {
    expect tab.texts(css("h1")) == ["Preview of the order for 2028"] and tab.is_enabled(switch)
    expect file == ("transformers-2028-preview.csv", "313")
    expect not tab.is_visible("Make final")
  } else {
    expect tab.texts(css("h1")) == ["Order for 2028"]
    expect file == ("transformers-2028-draft.csv", "20")
  }
}

test "whatever the switch, the network and colleagues do, the figures are called what they are" (
  steps: [Step; 8],
  starts_on: Bool,
) {
  set_time_limit(3m)
  play(() => {
    year = with_dune_waiting(100, 200)
    tab = year.officer.open_tab("/years/2028/order?preview={starts_on}")
    var is_waiting = true
    for step in steps {
      match step {
        :flip => if tab.is_visible(switch) { tab.click(switch) }
        :go_offline => tab.set_network(:offline)
        :go_online => tab.set_network(:ok)
        :answer_late => tab.set_network(:late_reply(3s), only: "orders/show", optional: true)
        :pause => wait(5s)
        :return_or_hand_in => {
          if is_waiting {
            return_to(year.officer, year.dune)
          } else {
            year.dune.hand_in([(100, 200)])
          }

          is_waiting = not is_waiting
        }
      }

      wait(2s)
      expect_names_to_fit(tab)
    }
  })
}

test "on any screen, figures are called a preview just if they count a waiting request" {
  play(() => {
    year = with_dune_waiting(100, 200)
    (is_waiting, screen) = (each(true, false), each("order?preview=true", "groups"))
    if not is_waiting { return_to(year.officer, year.dune) }
    tab = year.officer.open_tab("/years/2028/{screen}")
    expect cost(tab) == if is_waiting { "$626,000" } else { "$40,000" }
    if screen == "groups" {
      expect tab.texts(css("main > section h2"))[0].starts_with("Preview") == is_waiting
    } else {
      expect_names_to_fit(tab)
    }
  })
}

// ## Making it final afterward

// Returns whether the order is then final.
fn try_to_finish(year: Shore, tab: BrowserTab) -> Bool {
  tab.click("Make final")
  tab.click("Make it final")
  wait(1s)
  shown_order(year.officer).sign_off is not none
}

test "a change that came during the preview stops Make final once" {
  play(() => {
    year = with_dune_waiting(3, 5)
    tab = invited("olga", :officer).0.open_tab("/years/2028/order")
    tab.click(switch)
    expect cost(tab) == "$46,000"
    accept_from(year.officer, year.dune)
    change_supply(year.officer, stock: 20)
    expect becomes_true(5s, () => cost(tab) == "$12,000")
    wait(1s)
    tab.click(switch)
    expect not try_to_finish(year, tab) and tab.has_text(css("[role=alert]"), "changed")
    expect try_to_finish(year, tab)
      and shown_order(year.officer).order.units == 6
      and cost(tab) == "$12,000"
  })
}

test "switching the preview, and accepting a request oneself, doesn't stop Make final" {
  play(() => {
    year = with_dune_waiting(3, 5)
    tab = year.officer.open_tab("/years/2028/order")
    for target in [switch, switch, "Requests", "Dune", "Accept", "Order"] {
      tab.click(target)
      wait(1s)
    }

    expect try_to_finish(year, tab) and cost(tab) == "$46,000"
  })
}

test "a change stops Make final once, whenever it comes and however the switch is used" {
  set_time_limit(5m)
  play(() => {
    (starts_on, flips_before, is_offline) = (each(false, true), each(0..3), each(false, true))
    year = with_dune_waiting(3, 5)
    tab = invited("olga", :officer).0.open_tab("/years/2028/order?preview={starts_on}")
    for _ in 0..flips_before {
      tab.click(switch)
      wait(1s)
    }

    // Offline, or with no pause, the switch is used before the change has been drawn.
    if is_offline { tab.set_network(:offline) }
    if each(true, false) {
      accept_from(year.officer, year.dune)
    } else {
      return_to(year.officer, year.dune)
    }

    wait(each(0s, 5s))
    if tab.is_visible(switch) and tab.is_checked(switch) { tab.click(switch) }
    tab.set_network(:ok)
    wait(10s)
    expect not try_to_finish(year, tab)
    expect try_to_finish(year, tab)
  })
}

test "Reopen is stopped by a change during the preview too, and neither by the switch alone" {
  play(() => {
    year = shore()
    (is_final, is_changed) = (each(false, true), each(false, true))
    if is_final { finish_order(year.officer) }
    tab = invited("olga", :officer).0.open_tab("/years/2028/order?preview=true")
    if is_changed {
      if is_final { reopen_order(year.officer) }
      wait(5s)
      change_supply(year.officer, stock: 20)
      if is_final { finish_order(year.officer) }
    }

    wait(5s)
    tab.click(switch)
    before = stored_rows("plans")
    for target in if is_final { ["Reopen", "Reopen it"] } else { ["Make final", "Make it final"] } {
      tab.click(target)
    }

    expect (stored_rows("plans") == before) == is_changed
  })
}
