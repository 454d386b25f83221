// Who may see and do what. Queries and mutations get their rows from these functions, and don't
// test the user themselves.
import calls
import server/backend { Staff, User }
import server/private_rows
import ./last_year { LastYear }
import ./plan { Plan }
import ./request { is_handed_in, Request, SavedDraft }
import ./roles { Role }
import ./state { State }

pub fn is_officer(user: User) -> Bool { user.role >= Role.officer.rank() }

// The district that the user is an engineer of, if it's in that year's plan.
pub fn own_district(db: State, user: User, year: Int) -> Text? {
  if is_officer(user) { return none }
  district_id = try db.postings.get(user.id)
  plan = try db.plans.get(year)
  if plan.has_district(district_id) { district_id } else { none }
}

fn check_works_in(db: State, user: User, year: Int, district_id: Str) {
  if own_district(db, user, year) != district_id {
    fail calls.forbidden("Only that district's engineers can work on its request.")
  }
}

// ## Plans

fn find_plan(db: State, year: Int) -> Plan {
  db.plans.get(year) else fail calls.not_found("Planning for {year} hasn't been started.")
}

fn find_open_plan(db: State, year: Int) -> Plan {
  found = find_plan(db, year)
  if found.sign_off is not none {
    fail calls.invalid("The order for {year} is final, so nothing in that year can change.")
  }

  found
}

pub fn plan(db: State, _officer: Staff, year: Int) -> Plan { find_plan(db, year) }

pub fn newest_plan(db: State, _officer: Staff) -> Plan? {
  db.plans.all().reversed().limit(1).values().first()
}

pub fn plan_to_change(db: State, _officer: Staff, year: Int) -> Plan { find_open_plan(db, year) }

pub fn plan_for_engineer(db: State, user: User, year: Int, district_id: Str) -> Plan {
  check_works_in(db, user, year, district_id)
  find_plan(db, year)
}

pub fn plan_to_request_from(db: State, user: User, year: Int, district_id: Str) -> Plan {
  check_works_in(db, user, year, district_id)
  find_open_plan(db, year)
}

// ## Drafts

pub fn draft(db: State, user: User, year: Int, district_id: Str) -> SavedDraft {
  // Only a district's own engineers see its draft, and an officer never does.
  claim if succeeds {
    db.postings.row(user.id) == district_id and user.role < Role.officer.rank()
  }

  check_works_in(db, user, year, district_id)
  stored = db.drafts.get((year, district_id)) else return SavedDraft {}
  stored.read(private_rows.read_as(district_id)) else panic("a draft belongs to its district")
}

// ## Requests

fn unlocked(db: State, year: Int, district_id: Str) -> Request? {
  stored = try db.requests.get((year, district_id))
  stored.read(private_rows.read_as(stored.owner))
}

pub fn sees_other_districts(db: State, user: User, year: Int) -> Bool {
  if is_officer(user) { return true }
  own_district(db, user, year) is some(id) and is_handed_in(unlocked(db, year, id))
}

// Returns none if the district has never handed one in.
pub fn request(db: State, user: User, year: Int, district_id: Str) -> Request? {
  // An engineer gets another district's request only while their own is handed in, and never with
  // its history, which has the reasons for returning it.
  claim if succeeds
      and user.role < Role.officer.rank()
      and db.postings.row(user.id) != district_id {
    db.postings.row(user.id) is some(own_id)
      and unlocked(db, year, own_id)?.status is some(:handed_in) | some(:accepted)
      and result?.history.is_empty() != false
  }

  if is_officer(user) or own_district(db, user, year) == district_id {
    return unlocked(db, year, district_id)
  }

  if not sees_other_districts(db, user, year) {
    fail calls.forbidden("You can see other districts' requests once you've handed in your own.")
  }

  unlocked(db, year, district_id).map(found => Request { ..found, history: [] })
}

pub fn request_to_review(db: State, officer: Staff, year: Int, district_id: Str) -> Request {
  _ = plan_to_change(db, officer, year)
  request(db, User.of_staff(officer), year, district_id)
    else fail calls.not_found("That district hasn't handed in a request.")
}

// What a district had accepted in the year before `year`, if anything. Each year is sealed by
// itself, so handing in this year's request doesn't open it.
pub fn year_before(db: State, user: User, year: Int, district_id: Str) -> LastYear? {
  if not sees_other_districts(db, user, year - 1) { return none }
  found = try request(db, user, year - 1, district_id)
  if found.status is not :accepted { return none }
  LastYear { sizes: try db.plans.read(year - 1, plan => copy plan.sizes), needs: found.needs }
}

// Whether there was a year before this one, whose figures the user may not see.
pub fn is_year_before_sealed(db: State, user: User, year: Int) -> Bool {
  db.plans.has(year) and db.plans.has(year - 1) and not sees_other_districts(db, user, year - 1)
}

// A year's plan, and its requests by district id.
pub data Overview { plan: Plan, requests: Map<Text, Request> }

// Returns none until the user may see other districts' requests. Every list and total is made from
// this, since even a sum would give those away.
pub fn overview(db: State, user: User, year: Int) -> Overview? {
  // It has the saved plan, and each of its districts' requests with the saved status and figures.
  claim if succeeds and result is some(found) {
    db.plans.row(year) == found.plan and every district in found.plan.districts {
      is_as_saved(db, year, district.id, found.requests.get(district.id))
    }
  }

  // An officer's has each request's whole history too.
  claim if succeeds and result is some(found) and is_officer(user) {
    every district in found.plan.districts {
      found.requests.get(district.id)?.history == unlocked(db, year, district.id)?.history
    }
  }

  plan = find_plan(db, year)
  if not sees_other_districts(db, user, year) { return none }

  // The proofs in secrecy.stet can follow reads in a list's `map`, but not in a loop.
  rows = plan.districts.map(district => (Text(district.id), request(db, user, year, district.id)))
  Overview { plan, requests: by_district(rows) }
}

fn by_district(rows: [(Text, Request?)]) -> Map<Text, Request> {
  claim every row in rows {
    any other in rows { other.0 == row.0 and result.get(row.0) == other.1 }
  }

  var requests = Map<Text, Request>()
  for at, (district_id, row) in rows {
    invariant every id, found in requests {
      any other in rows { other.0 == id and other.1 == found }
    }

    invariant every done in rows[..at] { done.1 is none or requests.has(done.0) }

    if row is some(found) { requests[district_id] = found }
  }

  requests
}

spec fn is_as_saved(db: State, year: Int, district_id: Str, shown: Request?) -> Bool {
  saved = unlocked(db, year, district_id)
  shown?.status == saved?.status and shown?.needs == saved?.needs
}

pub fn officers_overview(db: State, officer: Staff, year: Int) -> Overview {
  overview(db, User.of_staff(officer), year) else panic("an officer sees every request")
}
