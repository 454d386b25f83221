// What has to be shown as last year's figures, for the claims on the queries that send them. This
// calls none of the code that finds them, whose mistakes it would then share.
import server/backend { User }
import ./brief
import ./plan { TransformerSize }
import ./request { Counts, Needs }
import ./requests { ShownRequest }
import ./roles { Role }
import ./rules { inside }
import ./state { State }

// The district's accepted needs in the year just before, if that year is open to the user.
spec fn needs_to_show(db: State, user: User, year: Int, district_id: Text) -> Needs? {
  request = try inside(db.requests.row((year - 1, district_id)))
  if request.status is :accepted and is_open_to(db, user, year - 1) { request.needs } else { none }
}

spec fn is_open_to(db: State, user: User, year: Int) -> Bool {
  if user.role >= Role.officer.rank() { return true }
  own_id = db.postings.row(user.id) else return false
  inside(db.requests.row((year, own_id)))?.status is some(:handed_in) | some(:accepted)
}

pub spec fn are_totals(
  shown: Counts?,
  db: State,
  user: User,
  year: Int,
  district_id: Text,
) -> Bool {
  needs = needs_to_show(db, user, year, district_id) else return shown is none
  shown is some(totals)
    and totals.planned == needs.lines.sum(line => Int(line.planned))
    and totals.spares == needs.lines.sum(line => Int(line.spares))
}

// `size` is one of this year's.
pub spec fn is_line(
  shown: Counts?,
  size: TransformerSize,
  db: State,
  user: User,
  year: Int,
  district_id: Text,
) -> Bool {
  needs = needs_to_show(db, user, year, district_id) else return shown is none
  line = shown else return false
  earlier = db.plans.row(year - 1) else return false
  was_listed = any it in earlier.sizes { it.rating == size.rating }
  (was_listed or (line.planned == 0 and line.spares == 0)) and every it in earlier.sizes {
    if it.rating == size.rating {
      line.planned == brief.planned(needs, it) and line.spares == brief.spares(needs, it)
    }
  }
}

// Each of this year's sizes has the saved request's own figures, beside last year's.
pub spec fn is_request(
  shown: ShownRequest,
  db: State,
  user: User,
  year: Int,
  district_id: Text,
) -> Bool {
  plan = db.plans.row(year) else return false
  saved = inside(db.requests.row((year, district_id))) else return false
  are_totals(shown.last_year, db, user, year, district_id)
    and shown.lines.size == plan.sizes.size
    and every i, size in plan.sizes {
      line = shown.lines[i]
      line.size_id == size.id
        and line.counts.planned == brief.planned(saved.needs, size)
        and line.counts.spares == brief.spares(saved.needs, size)
        and is_line(line.last_year, size, db, user, year, district_id)
    }
}
