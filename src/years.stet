// The years that are being planned, and when their requests are due.
import calls { Edit }
import time
import server/backend { Now, Staff, User }
import ./access
import ./account
import ./plan { Plan, TransformerSize }
import ./state { State }

pub data Year { key number: Int, due: time.Date, is_final: Bool }

fn summary(number: Int, plan: Plan) -> Year {
  Year { number, due: plan.due, is_final: plan.sign_off is not none }
}

// What the frame around every screen needs. The newest year comes first.
pub data Home { name: Text, is_officer: Bool, years: List<Year> }

export query home(user: User, db: State) -> Home {
  Home {
    name: account.name_of(db, user.id),
    is_officer: access.is_officer(user),
    years: db.plans.all().reversed().map(row => summary(row.key(), row.value())),
  }
}

// Whether the year can still change, which it can until its order is final.
export query is_open(_: User, db: State, year: Int) -> Bool {
  db.plans.get(year) is some(plan) and plan.sign_off is none
}

export mutation start_first(_: Staff, edit db: State, now: Now, year: Int, due: time.Date) {
  if db.plans.size() > 0 { fail calls.invalid("Someone has already started planning.") }

  this_year = time.date(now).year
  if not (this_year <= year <= this_year + 2) {
    fail calls.invalid("Choose a year from {this_year} to {this_year + 2}.", field: "year")
  }

  check_not_past(due, now)
  db.plans.insert(year, Plan { due })
}

// Starts the year after `finished`, with the same sizes, districts and groups. Last year's stock
// would shrink the order by transformers that may be gone, so that has to be counted again.
export mutation start_next(
  officer: Staff,
  edit db: State,
  now: Now,
  finished: Int,
  due: time.Date,
) {
  last = access.plan(db, officer, finished)
  if last.sign_off is none {
    fail calls.invalid("Make the order for {finished} final first.")
  }

  if db.plans.has(finished + 1) {
    fail calls.invalid("Planning for {finished + 1} has already started.")
  }

  check_not_past(due, now)
  sizes = last.sizes.map(size => TransformerSize { ..size, stock: 0 })
  db.plans.insert(finished + 1, Plan { ..last, due, sizes, sign_off: none })
}

export mutation set_due(
  officer: Staff,
  edit db: State,
  now: Now,
  year: Int,
  change: Edit<time.Date>,
) -> time.Date {
  plan = access.plan_to_change(db, officer, year)
  due = change.over(plan.due)
  if due != plan.due { check_not_past(due, now) }
  db.plans.put(year, Plan { ..plan, due })
  due
}

// The server doesn't know the officer's time zone, so a day has only passed once it's over
// everywhere, which is twelve hours after it ends in UTC.
fn check_not_past(due: time.Date, now: Moment) {
  if due < time.date(now - 12h) { fail calls.invalid("That day has passed.", field: "due") }
}
