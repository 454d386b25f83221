// What's true of the saved rows, whoever saved them. The order relies on it.
//
// `is_valid` says it of the whole store, for proofs. The other functions test the rows that have
// changed, and `State.invariants` applies them.
import ./plan { max_groups_per_district, Plan }
import ./request { Request }
import ./rules { inside }
import ./state { State }

pub spec fn is_valid(db: State) -> Bool {
  every_plan(db, has_no_repeats)
    and every_plan(db, has_its_groups)
    and every_plan(db, has_few_groups_each)
    and every_request(db, has_distinct_lines)
    and every_request(db, is_planned)
    and every_request(db, is_reviewed_if_final)
}

spec fn every_plan(db: State, rule: fn(Plan) -> Bool) -> Bool {
  every year: Int {
    if db.plans.row(year) is some(plan) { rule(plan) }
  }
}

// `rule` is given the year's plan, the district's id and its request.
spec fn every_request(db: State, rule: fn(Plan, Text, Request) -> Bool) -> Bool {
  every key: (Int, Text) {
    if inside(db.requests.row(key)) is some(request) {
      db.plans.row(key.0) is some(plan) and rule(plan, key.1, request)
    }
  }
}

pub proof fn a_new_store_is_valid() { claim is_valid(State {}) }

// ## Plans

// A district that's listed twice would be counted twice, and so would a size.
pub fn has_no_repeats(plan: Plan) -> Bool {
  claim result
    == (plan.sizes.all_distinct(it => it.id)
      and plan.sizes.all_distinct(it => it.rating)
      and plan.districts.all_distinct(it => it.id)
      and plan.groups.all_distinct(it => it.id))

  are_distinct(plan.sizes, size => size.id)
    and are_distinct(plan.sizes, size => size.rating)
    and are_distinct(plan.districts, district => district.id)
    and are_distinct(plan.groups, group => group.id)
}

fn are_distinct<T, K: Equal + Owned>(items: [T], key: fn(T) -> K) -> Bool {
  keys = items.map(key)
  every i in 0..keys.size {
    every j in 0..i { keys[i] != keys[j] }
  }
}

// A district whose only group isn't listed would have no storm, so its spares wouldn't be covered.
pub fn has_its_groups(plan: Plan) -> Bool {
  plan.districts.all(district => {
    district.group_ids.all(id => plan.groups.any(group => group.id == id))
  })
}

pub fn has_few_groups_each(plan: Plan) -> Bool {
  claim result == every district in plan.districts {
    district.group_ids.size <= 20 and district.group_ids.all_distinct(id => id)
  }

  plan.districts.all(district => {
    district.group_ids.size <= max_groups_per_district
      and are_distinct(district.group_ids, id => Text(id))
  })
}

// Tests each plan that has changed.
pub fn plans_pass(before: State, after: State, rule: fn(Plan) -> Bool) -> Bool {
  after.plans.all_changes(before.plans, (_, _, plan) => rule(plan else return true))
}

// ## Requests

// The order takes a request's first line for each size, so it would silently leave out a second.
pub fn has_distinct_lines(_plan: Plan, _district_id: Text, request: Request) -> Bool {
  claim result == request.needs.lines.all_distinct(line => line.size_id)

  are_distinct(request.needs.lines, line => line.size_id)
}

// The order is worked out from the plan's districts and sizes, so it would leave out any other too.
pub fn is_planned(plan: Plan, district_id: Text, request: Request) -> Bool {
  has_sizes = request.needs.lines.all(line => {
    (line.planned == 0 and line.spares == 0) or plan.sizes.any(size => size.id == line.size_id)
  })

  plan.districts.any(district => district.id == district_id)
    and (has_sizes or request.status is :returned)
}

pub fn is_reviewed_if_final(plan: Plan, _district_id: Text, request: Request) -> Bool {
  plan.sign_off is none or request.status is not :handed_in
}

// Tests each request that has changed, or whose plan has.
pub fn requests_pass(before: State, after: State, rule: fn(Plan, Text, Request) -> Bool) -> Bool {
  // At a start every row is new, and a proof can follow a walk of them all.
  if before.requests.size() == 0 { return all_requests_pass(after, rule) }

  after.requests.all_changes(before.requests, (key, _, _) => request_passes(after, key, rule))
    and after.plans.all_changes(before.plans, (year, _, _) => year_passes(after, year, rule))
}

fn all_requests_pass(db: State, rule: fn(Plan, Text, Request) -> Bool) -> Bool {
  claim if result { every_request(db, rule) }

  db.requests.keys_in(:all).all(key => request_passes(db, key, rule))
}

fn year_passes(db: State, year: Int, rule: fn(Plan, Text, Request) -> Bool) -> Bool {
  db.requests.keys_in(:under(year)).all(key => request_passes(db, key, rule))
}

fn request_passes(db: State, key: (Int, Text), rule: fn(Plan, Text, Request) -> Bool) -> Bool {
  request = inside(db.requests.get(key)) else return true
  db.plans.get(key.0) is some(plan) and rule(plan, key.1, request)
}
