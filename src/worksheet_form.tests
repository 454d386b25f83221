// Officers can add and remove sizes at any time, even as an engineer types.
import calls { Seen }
import test_tabs { BrowserTab, css }
import server/scenarios { TestClient, wait }
import ./main { play }
import ./season_model { Few, Kind }
import ./sizes { add_size }
import ../share/transformers { Kva }
import ./utility { small_utility, Utility }

// `list_or_remove` lists the size if it isn't listed, and otherwise removes it. An entry of none is
// a slip that isn't a number.
type Step = enter(Kind, Few?) | list_or_remove(Kind) | save

fn name(kind: Kind) -> Text { "{kind.kva} kVA pole-mount" }

fn list_or_remove(officer: TestClient, kind: Kind) {
  match officer.send(Server.sizes.list(2028)).first_where(size => size.name == name(kind)) {
    some(size) => officer.send(Server.sizes.remove(2028, Seen.of(size)))
    none => _ = add_size(officer, Kva.units(kind.kva * 10), 2000)
  }
}

// A form that has changed stops the first press, and may ask whose figures to keep.
fn save(tab: BrowserTab) {
  tab.click("Save draft")
  while tab.is_visible("Keep mine") {
    wait(1s)
    tab.click(css("button", text: "Keep mine"))
  }

  wait(1s)
  tab.click("Save draft")
}

test "whatever sizes come and go, the form adds up and saves just what it shows" (steps: [Step; 10])
    with scenarios, test_tabs {
  set_time_limit(5m)
  play(() => {
    Utility { officer, ann, .. } = small_utility()
    _ = add_size(officer, 100, 5000)  // This one stays, so there's always a form.
    tab = ann.client.open_tab("/")
    var shown: Map<Kind, Few?> = Map.of([Kind.small, :medium], kind => (kind, some(0)))
    for step in steps[..] + [Step.save] {
      match step {
        :enter(kind, entry) => if shown.has(kind) {
          tab.type("Spares {name(kind)}", entry.map(count => "{count}") else "x")
          shown[kind] = entry
        }
        :list_or_remove(kind) => {
          list_or_remove(officer, kind)
          if shown.swap_remove(kind) is none { shown[kind] = some(0) }
        }
        :save => if shown.all((_, entry) => entry is not none) {
          save(tab)
          expect ann.draft().lines.map(line => Int(line.spares))
            == Kind.all.filter_map(kind => shown.get(kind)).map(entry => Int(entry else never))
              + [0]
        }
      }

      wait(2s)
      expect tab.texts(css(".totals dd"))[1] == "{shown.values().sum(entry => Int(entry else 0))}"
    }
  })
}
