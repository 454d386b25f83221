// Who may see and do what. Queries and mutations get their rows from these functions, and don't
// test the user themselves.
import calls
import server/backend { Staff, User }
import server/private_rows
import ./plan { Plan }
import ./request { Request, SavedDraft }
import ./roles { Role }
import ./state { State }

pub fn is_officer(user: User) -> Bool { user.role >= Role.officer.rank() }

// The district that the user is an engineer of, if it's in that year's plan.
pub fn own_district(db: State, user: User, year: Int) -> Text? {
  if is_officer(user) { return none }
  district_id = try db.postings.get(user.id)
  plan = try db.plans.get(year)
  if plan.has_district(district_id) { district_id } else { none }
}

fn check_works_in(db: State, user: User, year: Int, district_id: Str) {
  if own_district(db, user, year) != district_id {
    fail calls.forbidden("Only that district's engineers can work on its request.")
  }
}

// ## Plans

fn find_plan(db: State, year: Int) -> Plan {
  db.plans.get(year) else fail calls.not_found("Planning for {year} hasn't been started.")
}

pub fn plan(db: State, _officer: Staff, year: Int) -> Plan { find_plan(db, year) }

pub fn newest_plan(db: State, _officer: Staff) -> Plan? {
  db.plans.all().reversed().limit(1).values().first()
}

pub fn plan_to_change(db: State, _officer: Staff, year: Int) -> Plan { find_plan(db, year) }

pub fn plan_for_engineer(db: State, user: User, year: Int, district_id: Str) -> Plan {
  check_works_in(db, user, year, district_id)
  find_plan(db, year)
}

// ## Drafts

pub fn draft(db: State, user: User, year: Int, district_id: Str) -> SavedDraft {
  // Only a district's own engineers see its draft, and an officer never does.
  claim if succeeds {
    db.postings.row(user.id) == district_id and user.role < Role.officer.rank()
  }

  check_works_in(db, user, year, district_id)
  stored = db.drafts.get((year, district_id)) else return SavedDraft {}
  stored.read(private_rows.read_as(district_id)) else panic("a draft belongs to its district")
}

// ## Requests

// Returns none if the district has never handed one in.
pub fn request(db: State, user: User, year: Int, district_id: Str) -> Request? {
  claim if succeeds {
    user.role >= Role.officer.rank() or db.postings.row(user.id) == district_id
  }

  if not is_officer(user) { check_works_in(db, user, year, district_id) }
  stored = try db.requests.get((year, district_id))
  stored.read(private_rows.read_as(stored.owner))
}
