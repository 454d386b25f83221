// A year's order, and making it final.
import calls { Seen }
import server/backend { Staff, Tx, User }
import ../share/transformers { Usd }
import ./access { Overview }
import ./account { Byline, byline }
import ./order_sheet { Basis, Order }
import ./plan { Plan }
import ./request { Stamp }
import ./state { State }

// What an officer agrees to in making an order final.
pub data Terms { items: List<Item>, left_out: List<Text> }
pub data Item { name: Text, units: Int, price: Usd }

fn terms(order: Order) -> Terms {
  Terms {
    items: order.lines.map(line => Item {
      name: line.name,
      units: line.units.order,
      price: line.price,
    }),
    left_out: order.left_out.map(it => Text(it.district)),
  }
}

// `sign_off` says who made the order final, if anyone has.
pub data ShownOrder { order: Order, terms: Terms, sign_off: Byline? }

// Gives none until the user may see other districts' requests, since the order is made from those.
export query show(user: User, db: State, year: Int, basis: Basis) -> ShownOrder? {
  Overview { plan, requests } = try access.overview(db, user, year)
  order = order_sheet.work_out(plan, requests, basis)
  ShownOrder { order, terms: terms(order), sign_off: plan.sign_off.map(stamp => byline(db, stamp)) }
}

export mutation make_final(
  officer: Staff,
  edit db: State,
  edit tx: Tx,
  year: Int,
  seen: Seen<Terms>,
) {
  plan = access.plan_to_change(db, officer, year)
  requests = access.officers_overview(db, officer, year).requests
  for district in plan.districts {
    if requests.get(district.id)?.status is some(:handed_in) {
      fail calls.invalid(
        "{district.name}'s request is waiting for review. Accept or return it first."
      )
    }
  }

  seen.check_unchanged(terms(order_sheet.work_out(plan, requests, :accepted)))
  db.plans.put(year, Plan { ..plan, sign_off: Stamp(tx) })
}

// `signed_at` keeps a call that comes late from undoing a newer sign-off.
export mutation reopen(officer: Staff, edit db: State, year: Int, signed_at: Seen<Moment>) {
  plan = access.plan(db, officer, year)
  sign_off = plan.sign_off else fail calls.invalid("That order has already been reopened.")
  if db.plans.has(year + 1) {
    fail calls.invalid("Planning for {year + 1} has started, so this order can't be reopened.")
  }

  signed_at.check_unchanged(sign_off.at)
  db.plans.put(year, Plan { ..plan, sign_off: none })
}
