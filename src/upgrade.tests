// Starts the server on what an earlier release saved.
import test_tabs { css }
import server/scenarios { anonymous, checkpoint, kill, start, TestClient }
import ./account { mailed_code, signed_in }
import ./helpers { table_rows }
import ./main { play_on }
import ./orders { reopen_order, shown_order }
import ./reset

// The last release that had a district in one group at most wrote these. Its one size costs $2,000,
// with 3 in stock. Ash asked for 4 planned and 10 spares, Bay for 2 and 6, Cove for 1 and 9, and
// Dune for 3 and 5. Gulf has Bay and Cove, and the order is final.
const header: [u8] = embed "../test/one-group-each/state.0"
const journal: [u8] = embed "../test/one-group-each/state.1"

// A test can't match a real password's hash, so the admin sets theirs again.
fn returning_admin() -> TestClient {
  since = checkpoint()
  anonymous().send(Server.reset.send_link("admin@example.com"))
  anonymous().send(Server.reset.set_password(mailed_code("admin", since), "a-password"))
  signed_in("admin")
}

test "an order that was final before groups could overlap keeps every figure"
    with scenarios, test_tabs {
  play_on([("data/state.0", header), ("data/state.1", journal)], () => {
    officer = returning_admin()
    tab = officer.open_tab("/years/2028/order")
    expect tab.is_visible("Made final by Admin on Jan 9, 2027")
    expect table_rows(tab)[0] == "25 kVA pole-mount | 10 | 15 | 3 | 22 | $44,000 | 37 | $30,000"
    expect tab.texts(css(".bar-name")) == ["Gulf", "Ash", "Dune"]
    expect tab.texts(css(".bar-count")) == ["15", "10", "5"]

    // Reopening saves the plan in its new form.
    order = shown_order(officer).order
    reopen_order(officer)
    kill()
    start([])
    expect shown_order(officer).order == order
  })
}
