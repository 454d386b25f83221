// A year's order, and making it final.
import calls { Seen }
import server/backend { Staff, Tx, User }
import ../share/transformers { Usd }
import ./access { Overview }
import ./account { Byline, byline }
import ./brief
import ./order_sheet { Basis, Order }
import ./plan { Plan }
import ./pooling { Pooled }
import ./request { Stamp }
import ./roles { Role }
import ./rules { inside }
import ./state { State }

// What an officer agrees to in making an order final: each size's sum, and each district's part in
// it. The revisions stand for the requests' figures, which could be too many to send back.
// `groups` has those that aren't empty.
pub data Terms { items: List<Item>, parts: List<DistrictPart>, groups: List<NamedGroup> }
pub data Item { name: Text, price: Usd, stock: Int, units: Pooled }

pub data DistrictPart {
  id: Text,
  district: Text,
  group_ids: List<Text>,
  regroupings: Int,
  revision: Int?,
}

pub data NamedGroup { id: Text, name: Text }

fn terms(overview: Overview, order: Order) -> Terms {
  Overview { plan, requests } = overview
  Terms {
    items: order.lines.map(line => Item {
      name: line.name,
      price: line.price,
      stock: line.stock,
      units: line.units,
    }),
    parts: plan.districts.map(district => DistrictPart {
      id: district.id,
      district: district.name,
      group_ids: district.group_ids,
      regroupings: district.regroupings,
      revision: requests.get(district.id)?.revision(),
    }),
    groups: plan.groups
      .filter(group => plan.districts.any(district => district.group_ids.has(group.id)))
      .map(group => NamedGroup { id: group.id, name: group.name }),
  }
}

// If the terms are still the same, so are each size's figures, and each district has the name, the
// groups and the request that it had. Those groups have the same names.
pub proof fn same_terms_hide_no_change(
  seen: Overview,
  seen_order: Order,
  now: Overview,
  order: Order,
) {
  require terms(seen, seen_order) == terms(now, order)
  claim order.lines.size == seen_order.lines.size and every i, line in order.lines {
    was = seen_order.lines[i]
    line.name == was.name
      and line.price == was.price
      and line.stock == was.stock
      and line.units == was.units
  }

  claim now.plan.districts.size == seen.plan.districts.size
    and every i, district in now.plan.districts {
      was = seen.plan.districts[i]
      district.id == was.id
        and district.name == was.name
        and district.group_ids == was.group_ids
        and district.regroupings == was.regroupings
        and now.requests.get(district.id)?.history.size == seen.requests.get(was.id)?.history.size
    }

  claim every group in now.plan.groups {
    is_empty(now.plan, group.id) or seen.plan.groups.has(group)
  }
}

spec fn is_empty(plan: Plan, group_id: Text) -> Bool {
  every district in plan.districts { not district.group_ids.has(group_id) }
}

// `is_preview` says whether the figures count a request that's waiting for review. Only an officer
// gets `terms`. `sign_off` says who made the order final, if anyone has.
pub data ShownOrder { order: Order, is_preview: Bool, terms: Terms?, sign_off: Byline? }

// Gives none until the user may see other districts' requests, since the order is made from those.
export query show(user: User, db: State, year: Int, basis: Basis) -> ShownOrder? {
  // The order that's sent is the brief's, for the plan and the requests that are saved.
  claim if succeeds and result is some(shown) {
    db.plans.row(year) is some(plan)
      and brief.is_order_for(shown.order, plan, brief.saved_shares(db, year, plan.districts, basis))
  }

  // It's called a preview only if it counts a waiting request. Otherwise it's the accepted order.
  claim if succeeds and result is some(shown) and db.plans.row(year) is some(plan) {
    if shown.is_preview {
      basis is :preview and any district in plan.districts {
        inside(db.requests.row((year, district.id)))?.status is some(:handed_in)
      }
    } else {
      brief.is_order_for(shown.order, plan, brief.saved_shares(db, year, plan.districts, :accepted))
    }
  }

  // An officer gets it for any year that has been started.
  claim if user.role >= Role.officer.rank() and db.plans.row(year) is not none {
    succeeds and result is not none
  }

  overview = try access.overview(db, user, year)
  prove brief.shares_of(overview.plan.districts, overview.requests, basis)
    == brief.saved_shares(db, year, overview.plan.districts, basis)
  order = order_sheet.work_out(overview.plan, overview.requests, basis)
  is_preview = basis is :preview and overview.plan.districts.any(district => {
    overview.requests.get(district.id)?.status is some(:handed_in)
  })

  ShownOrder {
    order,
    is_preview,
    terms: if access.is_officer(user) { terms(overview, order) } else { none },
    sign_off: overview.plan.sign_off.map(stamp => byline(db, stamp)),
  }
}

// Whether terms have the saved plan's sizes, districts and groups, and the saved requests'
// revisions.
spec fn are_current(seen: Terms, db: State, year: Int) -> Bool {
  plan = db.plans.row(year) else return false
  has_sizes = seen.items.size == plan.sizes.size and every i, size in plan.sizes {
    seen.items[i].price == size.price and seen.items[i].stock == size.stock
  }

  has_groups = every group in plan.groups {
    is_empty(plan, group.id)
      or any it in seen.groups { it.id == group.id and it.name == group.name }
  }

  has_sizes
    and has_groups
    and seen.parts.size == plan.districts.size
    and every i, district in plan.districts {
      part = seen.parts[i]
      part.id == district.id
        and part.district == district.name
        and part.group_ids == district.group_ids
        and part.regroupings == district.regroupings
        and part.revision == inside(db.requests.row((year, district.id)))?.history.size
    }
}

export mutation make_final(
  officer: Staff,
  edit db: State,
  edit tx: Tx,
  year: Int,
  seen: Seen<Terms>,
) {
  claim if succeeds and officer.role >= Role.officer.rank() {
    are_current(seen.value, old db, year)
  }

  plan = access.plan_to_change(db, officer, year)
  overview = access.officers_overview(db, officer, year)
  for district in plan.districts {
    if overview.requests.get(district.id)?.status is some(:handed_in) {
      fail calls.invalid(
        "{district.name}'s request is waiting for review. Accept or return it first."
      )
    }
  }

  seen.check_unchanged(terms(overview, order_sheet.work_out(plan, overview.requests, :accepted)))
  db.plans.put(year, Plan { ..plan, sign_off: Stamp(tx) })
}

// `signed_at` keeps a call that comes late from undoing a newer sign-off.
export mutation reopen(officer: Staff, edit db: State, year: Int, signed_at: Seen<Moment?>) {
  plan = access.plan(db, officer, year)
  sign_off = plan.sign_off else fail calls.invalid("That order has already been reopened.")
  if db.plans.has(year + 1) {
    fail calls.invalid("Planning for {year + 1} has started, so this order can't be reopened.")
  }

  signed_at.check_unchanged(sign_off.at)
  db.plans.put(year, Plan { ..plan, sign_off: none })
}
