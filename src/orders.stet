// A year's order, and making it final.
import calls { Seen }
import server/backend { Staff, Tx, User }
import ./account { Byline, byline }
import ./brief
import ./order_sheet { Basis, Order }
import ./plan { Plan }
import ./request { Stamp }
import ./roles { Role }
import ./rules { inside }
import ./state { State }
import ./terms { are_current, Terms }
import ./access

// `is_preview` says whether the figures count a request that's waiting for review. Only an officer
// gets `terms`. `sign_off` says who made the order final, if anyone has.
pub data ShownOrder { order: Order, is_preview: Bool, terms: Terms?, sign_off: Byline? }

// Gives none until the user may see other districts' requests, since the order is made from those.
export query show(user: User, db: State, year: Int, basis: Basis) -> ShownOrder? {
  // The order that's sent is the brief's, for the plan and the requests that are saved.
  claim if succeeds and result is some(shown) {
    db.plans.row(year) is some(plan)
      and brief.is_order_for(shown.order, plan, brief.saved_shares(db, year, plan.districts, basis))
  }

  // It's called a preview only if it counts a waiting request. Otherwise it's the accepted order.
  claim if succeeds and result is some(shown) and db.plans.row(year) is some(plan) {
    if shown.is_preview {
      basis is :preview and any district in plan.districts {
        inside(db.requests.row((year, district.id)))?.status is some(:handed_in)
      }
    } else {
      brief.is_order_for(shown.order, plan, brief.saved_shares(db, year, plan.districts, :accepted))
    }
  }

  // An officer gets it for any year that has been started.
  claim if user.role >= Role.officer.rank() and db.plans.row(year) is not none {
    succeeds and result is not none
  }

  overview = try access.overview(db, user, year)
  prove brief.shares_of(overview.plan.districts, overview.requests, basis)
    == brief.saved_shares(db, year, overview.plan.districts, basis)
  order = order_sheet.work_out(overview.plan, overview.requests, basis)
  is_preview = basis is :preview and overview.plan.districts.any(district => {
    overview.requests.get(district.id)?.status is some(:handed_in)
  })

  ShownOrder {
    order,
    is_preview,
    terms: if access.is_officer(user) { Terms(overview, order) } else { none },
    sign_off: overview.plan.sign_off.map(stamp => byline(db, stamp)),
  }
}

export mutation make_final(
  officer: Staff,
  edit db: State,
  edit tx: Tx,
  year: Int,
  seen: Seen<Terms>,
) {
  claim if succeeds and officer.role >= Role.officer.rank() {
    are_current(seen.value, old db, year)
  }

  plan = access.plan_to_change(db, officer, year)
  overview = access.officers_overview(db, officer, year)
  for district in plan.districts {
    if overview.requests.get(district.id)?.status is some(:handed_in) {
      fail calls.invalid(
        "{district.name}'s request is waiting for review. Accept or return it first."
      )
    }
  }

  seen.check_unchanged(Terms(overview, order_sheet.work_out(plan, overview.requests, :accepted)))
  db.plans.put(year, Plan { ..plan, sign_off: Stamp(tx) })
}

// `signed_at` keeps a call that comes late from undoing a newer sign-off.
export mutation reopen(officer: Staff, edit db: State, year: Int, signed_at: Seen<Moment?>) {
  plan = access.plan(db, officer, year)
  sign_off = plan.sign_off else fail calls.invalid("That order has already been reopened.")
  if db.plans.has(year + 1) {
    fail calls.invalid("Planning for {year + 1} has started, so this order can't be reopened.")
  }

  signed_at.check_unchanged(sign_off.at)
  db.plans.put(year, Plan { ..plan, sign_off: none })
}
