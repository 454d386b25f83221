// What's true of the saved rows, whoever saved them. The order relies on it.
//
// `is_valid` says it of the whole store, for proofs. The other functions test the rows that have
// changed, and `State.invariants` applies them.
import ./plan { Plan }
import ./state { State }

pub spec fn is_valid(db: State) -> Bool {
  every year: Int {
    if db.plans.row(year) is some(plan) { has_no_repeats(plan) and has_its_groups(plan) }
  }
}

pub proof fn a_new_store_is_valid() { claim is_valid(State {}) }

// ## Plans

// A district that's listed twice would be counted twice, and so would a size.
fn has_no_repeats(plan: Plan) -> Bool {
  claim result
    == (plan.sizes.all_distinct(it => it.id)
      and plan.sizes.all_distinct(it => it.rating)
      and plan.districts.all_distinct(it => it.id)
      and plan.groups.all_distinct(it => it.id))

  are_distinct(plan.sizes, size => size.id)
    and are_distinct(plan.sizes, size => size.rating)
    and are_distinct(plan.districts, district => district.id)
    and are_distinct(plan.groups, group => group.id)
}

fn are_distinct<T, K: Equal + Owned>(items: [T], key: fn(T) -> K) -> Bool {
  keys = items.map(key)
  every i in 0..keys.size {
    every j in 0..i { keys[i] != keys[j] }
  }
}

// A group that isn't listed could set a reserve, and be missing from the chart that explains it.
fn has_its_groups(plan: Plan) -> Bool {
  plan.districts.all(district => {
    district.group_id is none or plan.groups.any(group => group.id == district.group_id)
  })
}

pub fn nothing_is_repeated(before: State, after: State) -> Bool {
  after.plans.all_changes(before.plans, (_, _, plan) => has_no_repeats(plan else return true))
}

pub fn groups_exist(before: State, after: State) -> Bool {
  after.plans.all_changes(before.plans, (_, _, plan) => has_its_groups(plan else return true))
}
