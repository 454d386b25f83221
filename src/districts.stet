// The districts in a year's plan, and who works in each.
import calls { Edit, Seen }
import unicode
import server/backend { Staff, Tx }
import ./access
import ./account
import ./plan { District, max_districts, Plan, unused_name }
import ./state { State }

pub type Name = plan.Name

pub data ListedDistrict { key id: Text, name: Name, engineers: List<Text> }

fn listed(db: State, district: District) -> ListedDistrict {
  engineers = engineer_ids(db, district.id).map(id => account.name_of(db, id))
  ListedDistrict { id: district.id, name: district.name, engineers }
}

fn engineer_ids(db: State, district_id: Str) -> List<Text> {
  db.postings.all().keys().filter(id => db.postings.get(id) == district_id)
}

export query list(officer: Staff, db: State, year: Int) -> List<ListedDistrict> {
  access.plan(db, officer, year).districts.map(district => listed(db, district))
}

export mutation add(officer: Staff, edit db: State, edit tx: Tx, year: Int, name: Name) -> Text {
  var plan = access.plan_to_change(db, officer, year)
  if plan.districts.size >= max_districts {
    fail calls.invalid("A year can have {max_districts} districts at most.")
  }

  id = plan.new_id(edit tx)
  plan.districts.push(District { id, name: unused_name(name, names_besides(plan, id)) })
  sort_by_name(edit plan.districts)
  db.plans.put(year, plan)
  id
}

export mutation rename(
  officer: Staff,
  edit db: State,
  year: Int,
  id: Text,
  change: Edit<Name>,
) -> Name {
  var plan = access.plan_to_change(db, officer, year)
  at = plan.district_position(id)
  name = unused_name(change.over(plan.districts[at].name), names_besides(plan, id))
  plan.districts[at].name = name
  sort_by_name(edit plan.districts)
  db.plans.put(year, plan)
  name
}

fn sort_by_name(edit districts: List<District>) {
  // The proof that no district is listed twice needs these.
  claim is_permutation(districts, old districts)
  claim districts.all_distinct(it => it.id) == (old districts).all_distinct(it => it.id)

  districts.sort_by(district => unicode.name_key(district.name))
}

fn names_besides(plan: Plan, id: Str) -> List<Text> {
  plan.districts.filter(district => district.id != id).map(district => Text(district.name))
}

export mutation remove(officer: Staff, edit db: State, year: Int, seen: Seen<ListedDistrict>) {
  id = seen.value.id
  var plan = access.plan_to_change(db, officer, year)
  at = plan.district_position(id)
  seen.check_unchanged(listed(db, plan.districts[at]))
  if db.requests.has((year, id)) {
    fail calls.invalid("{plan.districts[at].name} has handed in a request, so it has to stay.")
  }

  plan.districts.retain(district => district.id != id)
  db.plans.put(year, plan)
  db.drafts.remove((year, id))
  for user_id in engineer_ids(db, id) { db.postings.remove(user_id) }
}
