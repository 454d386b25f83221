// Storm groups, each of which has districts that one storm could hit together. A district may be
// in several.
import calls { Edit, Seen }
import server/backend { Staff, Tx }
import ../share/grouping { regrouped }
import ../share/transformers { Usd }
import ./access { Overview }
import ./brief
import ./invariants { has_its_groups }
import ./order_sheet
import ./plan { District, Group, max_groups, max_groups_per_district, Plan, unused_name }
import ./removal
import ./request { is_handed_in }
import ./state { State }

pub type Name = plan.Name

// What an officer decides on in removing a group.
pub data ListedGroup { key id: Text, name: Name, district_ids: List<Text> }

// `added_cost` is what it adds to the order, counting the requests that are waiting for review.
pub data BoardGroup { listed: ListedGroup, added_cost: Usd }

// `spares` adds up every size, and is none unless the district's request is handed in.
pub data BoardDistrict { key id: Text, name: Text, group_ids: List<Text>, spares: Int? }

pub data Board { groups: List<BoardGroup>, districts: List<BoardDistrict> }

fn listed(plan: Plan, group: Group) -> ListedGroup {
  members = plan.districts.filter(district => district.group_ids.has(group.id))
  ListedGroup {
    id: group.id,
    name: group.name,
    district_ids: members.map(district => Text(district.id)),
  }
}

export query board(officer: Staff, db: State, year: Int) -> Board {
  // What each group is said to add is for the saved plan, and the requests that a preview counts.
  claim if succeeds {
    db.plans.row(year) is some(plan)
      and result.groups.size == plan.groups.size
      and every i, group in plan.groups {
        result.groups[i].listed.id == group.id
          and result.groups[i].added_cost.units == removal.added_cost(
            group.id,
            plan,
            brief.saved_shares(db, year, plan.districts, :preview),
          )
      }
  }

  Overview { plan, requests } = access.officers_overview(db, officer, year)
  prove brief.shares_of(plan.districts, requests, :preview)
    == brief.saved_shares(db, year, plan.districts, :preview)
  added_costs = order_sheet.added_costs(plan, requests, :preview)
  groups = List.filled_by(plan.groups.size, at => BoardGroup {
    listed: listed(plan, plan.groups[at]),
    added_cost: added_costs[at],
  })

  districts = plan.districts.map(district => {
    request = requests.get(district.id)
    BoardDistrict {
      id: district.id,
      name: district.name,
      group_ids: district.group_ids,
      spares: if is_handed_in(request) { request?.needs.totals().spares } else { none },
    }
  })

  Board { groups, districts }
}

export mutation add(officer: Staff, edit db: State, edit tx: Tx, year: Int, name: Name) -> Text {
  var plan = access.plan_to_change(db, officer, year)
  if plan.groups.size >= max_groups {
    fail calls.invalid("A year can have {max_groups} groups at most.")
  }

  id = plan.new_id(edit tx)
  plan.groups.push(Group { id, name: unused_name(name, names_besides(plan, id)) })
  db.plans.put(year, plan)
  id
}

export mutation rename(
  officer: Staff,
  edit db: State,
  year: Int,
  id: Text,
  change: Edit<Name>,
) -> Name {
  var plan = access.plan_to_change(db, officer, year)
  at = plan.group_position(id)
  name = unused_name(change.over(plan.groups[at].name), names_besides(plan, id))
  plan.groups[at].name = name
  db.plans.put(year, plan)
  name
}

fn names_besides(plan: Plan, id: Str) -> List<Text> {
  plan.groups.filter(group => group.id != id).map(group => Text(group.name))
}

// `left_alone` has the districts that the officer was told would be on their own. It isn't part of
// the ListedGroup, or removing one group would look like a colleague's change to the next.
export mutation remove(
  officer: Staff,
  edit db: State,
  year: Int,
  seen: Seen<ListedGroup>,
  left_alone: Seen<List<Text>>,
) {
  claim if succeeds {
    (old db).plans.row(year) is some(before)
      and db.plans.row(year) is some(after)
      and removal.is_without(after, before, seen.value.id)
  }

  claim identical(db.requests, (old db).requests)

  id = seen.value.id
  plan = access.plan_to_change(db, officer, year)
  seen.check_unchanged(listed(plan, plan.groups[plan.group_position(id)]))
  only_here = plan.districts.filter(district => district.group_ids == [id])
  left_alone.check_unchanged(only_here.map(district => Text(district.name)))

  db.plans.put(year, without_group(plan, id))
}

fn without_group(plan: Plan, id: Text) -> Plan {
  claim removal.is_without(result, plan, id)
  claim if has_its_groups(plan) { has_its_groups(result) }

  groups = plan.groups.filter(group => group.id != id)
  districts = plan.districts.map(district => District {
    ..district,
    group_ids: regrouped(district.group_ids, id, none),
  })

  prove every group in plan.groups {
    group.id == id or any kept in groups { kept.id == group.id }
  }

  prove every i, district in districts {
    every other in district.group_ids { other != id and plan.districts[i].group_ids.has(other) }
  }

  Plan { ..plan, groups, districts }
}

// Takes a district out of one group and puts it in another, or with none, does just one of those.
// The page sends the change and not the whole list, so that a colleague's changes stay.
export mutation regroup(
  officer: Staff,
  edit db: State,
  year: Int,
  district_id: Text,
  from: Text?,
  to: Text?,
) {
  // Both halves happen, and nothing else changes anyone's groups.
  claim if succeeds {
    (old db).plans.row(year) is some(before)
      and db.plans.row(year) is some(after)
      and after.districts.size == before.districts.size
      and any at in 0..after.districts.size {
        after.districts[at].id == district_id
          and has_moved(after.districts[at], before.districts[at], from, to)
          and every i, other in after.districts { i == at or other == before.districts[i] }
      }
  }

  var plan = access.plan_to_change(db, officer, year)
  if to is some(id) { _ = plan.group_position(id) }
  at = plan.district_position(district_id)
  group_ids = regrouped(plan.districts[at].group_ids, from, to)
  if group_ids.size > max_groups_per_district {
    fail calls.invalid("A district can be in {max_groups_per_district} groups at most.")
  }

  if group_ids == plan.districts[at].group_ids { return }
  plan.districts[at].group_ids = group_ids
  plan.districts[at].regroupings += 1
  db.plans.put(year, plan)
}

spec fn has_moved(after: District, before: District, from: Text?, to: Text?) -> Bool {
  every id: Text {
    after.group_ids.has(id)
      == if id == to { true } else if id == from { false } else { before.group_ids.has(id) }
  }
}
