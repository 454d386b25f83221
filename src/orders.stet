// A year's order, and making it final.
import calls { Seen }
import server/backend { Staff, Tx, User }
import ../share/waiting { waiting_refusal }
import ./access { Overview }
import ./account { Byline, byline }
import ./brief
import ./order_sheet { Basis, Order }
import ./plan { Plan }
import ./request { Stamp }
import ./roles { Role }
import ./rules { inside }
import ./state { State }
import ./terms { are_current, Terms }

pub data ShownOrder {
  order: Order,
  waiting: Text?,     // the first district whose request is waiting for review
  is_preview: Bool,   // whether the figures count such a request
  terms: Terms?,      // only for an officer
  sign_off: Byline?,  // who made the order final
}

fn first_waiting(overview: Overview) -> Text? {
  Overview { plan, requests } = overview
  plan.districts.first_where(it => requests.get(it.id)?.status is some(:handed_in))?.name
}

// Gives none until the user may see other districts' requests, since the order is made from those.
export query show(user: User, db: State, year: Int, basis: Basis) -> ShownOrder? {
  // The order that's sent is the brief's, for the plan and the requests that are saved.
  claim if succeeds and result is some(shown) {
    db.plans.row(year) is some(plan)
      and brief.is_order_for(shown.order, plan, brief.saved_shares(db, year, plan.districts, basis))
  }

  // It's called a preview only if it counts a waiting request. Otherwise it's the accepted order.
  claim if succeeds and result is some(shown) and db.plans.row(year) is some(plan) {
    if shown.is_preview {
      basis is :preview and any district in plan.districts {
        inside(db.requests.row((year, district.id)))?.status is some(:handed_in)
      }
    } else {
      brief.is_order_for(shown.order, plan, brief.saved_shares(db, year, plan.districts, :accepted))
    }
  }

  // An officer gets it for any year that has been started.
  claim if user.role >= Role.officer.rank() and db.plans.row(year) is not none {
    succeeds and result is not none
  }

  overview = try access.overview(db, user, year)
  prove brief.shares_of(overview.plan.districts, overview.requests, basis)
    == brief.saved_shares(db, year, overview.plan.districts, basis)
  order = order_sheet.work_out(overview.plan, overview.requests, basis)
  waiting = first_waiting(overview)
  ShownOrder {
    order,
    waiting,
    is_preview: basis is :preview and waiting is not none,
    terms: if access.is_officer(user) { Terms(overview, order) } else { none },
    sign_off: overview.plan.sign_off.map(stamp => byline(db, stamp)),
  }
}

export mutation make_final(
  officer: Staff,
  edit db: State,
  edit tx: Tx,
  year: Int,
  seen: Seen<Terms>,
) {
  claim if succeeds and officer.role >= Role.officer.rank() {
    are_current(seen.value, old db, year)
  }

  plan = access.plan_to_change(db, officer, year)
  overview = access.officers_overview(db, officer, year)
  if first_waiting(overview) is some(district) { fail calls.invalid(waiting_refusal(district)) }

  seen.check_unchanged(Terms(overview, order_sheet.work_out(plan, overview.requests, :accepted)))
  db.plans.put(year, Plan { ..plan, sign_off: Stamp(tx) })
}

// `signed_at` keeps a call that comes late from undoing a newer sign-off.
export mutation reopen(officer: Staff, edit db: State, year: Int, signed_at: Seen<Moment?>) {
  plan = access.plan(db, officer, year)
  sign_off = plan.sign_off else fail calls.invalid("That order has already been reopened.")
  if db.plans.has(year + 1) {
    fail calls.invalid("Planning for {year + 1} has started, so this order can't be reopened.")
  }

  signed_at.check_unchanged(sign_off.at)
  db.plans.put(year, Plan { ..plan, sign_off: none })
}
