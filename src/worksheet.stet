// Where a district's engineers draft its request.
import calls { Edit }
import server/backend { Now, User }
import server/private_rows { Private }
import ./access
import ./account { Byline, byline }
import ./request { Needs, SavedDraft, Stamp }
import ./state { State }

pub data SizeName { id: Text, name: Text }

pub data Worksheet {
  district_id: Text,
  district: Text,
  sizes: List<SizeName>,
  needs: Needs,
  saved: Byline?,
}

// Gives none to someone who has no district in that year.
export query open(user: User, db: State, year: Int) -> Worksheet? {
  district_id = try access.own_district(db, user, year)
  plan = access.plan_for_engineer(db, user, year, district_id)
  draft = access.draft(db, user, year, district_id)
  Worksheet {
    district_id,
    district: plan.districts[plan.district_position(district_id)].name,
    sizes: plan.sizes.map(size => SizeName { id: size.id, name: size.rating.label() }),
    needs: draft.needs.fitted_to(plan),
    saved: draft.saved.map(stamp => byline(db, stamp)),
  }
}

// The page names the district, so that someone who has been moved can't fill in the wrong one's.
export mutation save(
  user: User,
  edit db: State,
  now: Now,
  year: Int,
  district_id: Text,
  change: Edit<Needs>,
) -> Needs {
  plan = access.plan_for_engineer(db, user, year, district_id)
  typed = change.over(access.draft(db, user, year, district_id).needs.fitted_to(plan))
  typed.check_fit(plan)
  needs = typed.fitted_to(plan)
  saved = Stamp { user_id: user.id, at: now }
  db.drafts.put((year, district_id), Private(district_id, SavedDraft { needs, saved }))
  needs
}
