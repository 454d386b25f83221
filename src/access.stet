// Who may see and do what. Queries and mutations get their rows from these functions, and don't
// test the user themselves.
import calls
import server/backend { Staff, User }
import ./plan { Plan }
import ./roles { Role }
import ./state { State }

pub fn is_officer(user: User) -> Bool { user.role >= Role.officer.rank() }

// ## Plans

fn find_plan(db: State, year: Int) -> Plan {
  db.plans.get(year) else fail calls.not_found("Planning for {year} hasn't been started.")
}

pub fn plan(db: State, _officer: Staff, year: Int) -> Plan { find_plan(db, year) }

pub fn newest_plan(db: State, _officer: Staff) -> Plan? {
  db.plans.all().reversed().limit(1).values().first()
}

pub fn plan_to_change(db: State, _officer: Staff, year: Int) -> Plan { find_plan(db, year) }
