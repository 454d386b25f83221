// Requests that have been handed in, as people read them.
import server/backend { User }
import ./access { Overview }
import ./account { Byline, byline }
import ./comparison
import ./invariants { is_valid }
import ./last_year { LastYear }
import ./plan { District, Plan }
import ./request { Counts, Event, Request, Status }
import ./state { State }

// The earlier figures are those that were handed in the time before.
pub data ShownLine {
  size_id: Text,
  name: Text,
  counts: Counts,
  earlier: Counts?,
  last_year: Counts?,
}

// `status` is the one that the event gave the request. Only a return has a reason.
pub data ShownEvent { status: Status, by: Byline, reason: Text = "" }

// The newest event comes first.
pub data ShownRequest {
  status: Status,
  revision: Int,
  lines: List<ShownLine>,
  totals: Counts,
  last_year: Counts?,
  note: Text,
  history: List<ShownEvent>,
}

pub fn show(db: State, plan: Plan, request: Request, last_year: LastYear?) -> ShownRequest {
  earlier_needs = request.earlier_needs()
  lines = plan.sizes.map(size => ShownLine {
    size_id: size.id,
    name: size.rating.label(),
    counts: request.needs.counts(size.id),
    earlier: earlier_needs?.counts(size.id),
    last_year: last_year?.counts(size),
  })

  history = request.history.reversed().map(event => show_event(db, event))
  ShownRequest {
    status: request.status,
    revision: request.revision(),
    lines,
    totals: request.totals(plan),
    last_year: last_year?.totals(),
    note: request.needs.note,
    history,
  }
}

fn show_event(db: State, event: Event) -> ShownEvent {
  by = byline(db, event.stamp)
  match event.step {
    :handed_in(_) => ShownEvent { status: :handed_in, by }
    :accepted => ShownEvent { status: :accepted, by }
    :returned(reason) => ShownEvent { status: :returned, by, reason }
  }
}

// `request` is none if the district hasn't handed one in.
pub data DistrictRequest { district: Text, request: ShownRequest? }

// Gives none until the user may see other districts' requests.
export query one(user: User, db: State, year: Int, district_id: Text) -> DistrictRequest? {
  // It has the saved request's figures, beside just those that were accepted last year.
  claim if succeeds and is_valid(db) and result?.request is some(shown) {
    comparison.is_request(shown, db, user, year, district_id)
  }

  overview = try access.overview(db, user, year)
  last_year = access.year_before(db, user, year, district_id)
  DistrictRequest {
    district: overview.plan.district_name(district_id),
    request: overview.requests.get(district_id).map(it => show(db, overview.plan, it, last_year)),
  }
}

// Where a district stands. This year's fields are none if it hasn't handed in a request.
pub data Standing {
  district_id: Text,
  district: Text,
  status: Status?,
  totals: Counts?,
  handed_in_at: Moment?,
  last_year: Counts?,
}

// Gives none until the user may see other districts' requests.
export query list(user: User, db: State, year: Int) -> List<Standing>? {
  // Each district has a row with its own totals for last year, whether or not it has handed in.
  claim if succeeds and is_valid(db) and result is some(rows) {
    db.plans.row(year) is some(plan)
      and rows.size == plan.districts.size
      and every i, district in plan.districts {
        rows[i].district == district.name
          and comparison.are_totals(rows[i].last_year, db, user, year, district.id)
      }
  }

  overview = try access.overview(db, user, year)
  overview.plan.districts.map(district => standing(db, user, year, overview, district))
}

fn standing(db: State, user: User, year: Int, overview: Overview, district: District) -> Standing {
  claim if succeeds and is_valid(db) {
    result.district == district.name
      and comparison.are_totals(result.last_year, db, user, year, district.id)
  }

  request = overview.requests.get(district.id)
  Standing {
    district_id: district.id,
    district: district.name,
    status: request?.status,
    totals: request?.totals(overview.plan),
    handed_in_at: request?.handed_in.at,
    last_year: access.year_before(db, user, year, district.id)?.totals(),
  }
}

// If it is, the page says so, since a blank would otherwise mean that nothing was accepted.
export query is_last_year_sealed(user: User, db: State, year: Int) -> Bool {
  access.is_year_before_sealed(db, user, year)
}
