// Requests that have been handed in, as people read them.
import server/backend { User }
import ./access
import ./account { Byline, byline }
import ./last_year { LastYear, Totals }
import ./plan { Plan }
import ./request { Event, Line, Request, Status }
import ./state { State }

// The earlier figures are those that were handed in the time before.
pub data ShownLine {
  size_id: Text,
  name: Text,
  planned: Int,
  spares: Int,
  earlier_planned: Int?,
  earlier_spares: Int?,
  last_year: Line?,
}

// `status` is the one that the event gave the request. Only a return has a reason.
pub data ShownEvent { status: Status, by: Byline, reason: Text = "" }

// The newest event comes first.
pub data ShownRequest {
  status: Status,
  revision: Int,
  lines: List<ShownLine>,
  last_year: Totals?,
  note: Text,
  history: List<ShownEvent>,
}

pub fn show(db: State, plan: Plan, request: Request, last_year: LastYear?) -> ShownRequest {
  earlier_needs = request.earlier_needs()
  lines = plan.sizes.map(size => {
    (line, earlier) = (request.needs.line(size.id), earlier_needs?.line(size.id))
    ShownLine {
      size_id: size.id,
      name: size.rating.label(),
      planned: line.planned,
      spares: line.spares,
      earlier_planned: earlier?.planned,
      earlier_spares: earlier?.spares,
      last_year: last_year?.line_for(size),
    }
  })

  history = request.history.reversed().map(event => show_event(db, event))
  ShownRequest {
    status: request.status,
    revision: request.revision(),
    lines,
    last_year: last_year?.totals(),
    note: request.needs.note,
    history,
  }
}

fn show_event(db: State, event: Event) -> ShownEvent {
  by = byline(db, event.stamp)
  match event.step {
    :handed_in(_) => ShownEvent { status: :handed_in, by }
    :accepted => ShownEvent { status: :accepted, by }
    :returned(reason) => ShownEvent { status: :returned, by, reason }
  }
}

// `request` is none if the district hasn't handed one in.
pub data DistrictRequest { district: Text, request: ShownRequest? }

// Gives none until the user may see other districts' requests.
export query one(user: User, db: State, year: Int, district_id: Text) -> DistrictRequest? {
  overview = try access.overview(db, user, year)
  last_year = access.year_before(db, user, year, district_id)
  DistrictRequest {
    district: overview.plan.district_name(district_id),
    request: overview.requests.get(district_id).map(it => show(db, overview.plan, it, last_year)),
  }
}

// Where a district stands. This year's fields are none if it hasn't handed in a request.
pub data Standing {
  district_id: Text,
  district: Text,
  status: Status?,
  planned: Int?,
  spares: Int?,
  handed_in_at: Moment?,
  last_year: Totals?,
}

// Gives none until the user may see other districts' requests.
export query list(user: User, db: State, year: Int) -> List<Standing>? {
  overview = try access.overview(db, user, year)
  overview.plan.districts.map(district => {
    request = overview.requests.get(district.id)
    needs = request?.needs.fitted_to(overview.plan)
    Standing {
      district_id: district.id,
      district: district.name,
      status: request?.status,
      planned: needs?.lines.sum(line => Int(line.planned)),
      spares: needs?.lines.sum(line => Int(line.spares)),
      handed_in_at: request?.handed_in.at,
      last_year: access.year_before(db, user, year, district.id)?.totals(),
    }
  })
}

// If it is, the page says so, since a blank would otherwise mean that nothing was accepted.
export query is_last_year_sealed(user: User, db: State, year: Int) -> Bool {
  access.is_year_before_sealed(db, user, year)
}
