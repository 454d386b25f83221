// Where a district's engineers draft its request, and hand it in.
import calls { Edit }
import time
import server/backend { Tx, User }
import server/private_rows { Private }
import ./access
import ./account { Byline, byline }
import ./comparison
import ./invariants { is_valid }
import ./request { Counts, Event, is_handed_in, Needs, Request, SavedDraft, Stamp }
import ./requests { ShownRequest }
import ./state { State }

// `last_year` is what the district had accepted for this size in the year before.
pub data OfferedSize { id: Text, name: Text, last_year: Counts? }

pub data Worksheet {
  district_id: Text,
  district: Text,
  due: time.Date,
  sizes: List<OfferedSize>,
  needs: Needs,
  saved: Byline?,
  request: ShownRequest?,
}

// Gives none to someone who has no district in that year.
export query open(user: User, db: State, year: Int) -> Worksheet? {
  // The form, and the request once it's handed in, have the district's own figures for last year.
  claim if succeeds and is_valid(db) and result is some(sheet) {
    db.plans.row(year) is some(plan)
      and db.postings.row(user.id) == sheet.district_id
      and sheet.sizes.size == plan.sizes.size
      and every i, size in plan.sizes {
        sheet.sizes[i].id == size.id
          and comparison.is_line(sheet.sizes[i].last_year, size, db, user, year, sheet.district_id)
      }
  }

  claim if succeeds and is_valid(db) and result is some(sheet) and sheet.request is some(shown) {
    comparison.is_request(shown, db, user, year, sheet.district_id)
  }

  district_id = try access.own_district(db, user, year)
  plan = access.plan_for_engineer(db, user, year, district_id)
  draft = access.draft(db, user, year, district_id)
  last_year = access.year_before(db, user, year, district_id)
  Worksheet {
    district_id,
    district: plan.district_name(district_id),
    due: plan.due,
    sizes: plan.sizes.map(size => OfferedSize {
      id: size.id,
      name: size.rating.label(),
      last_year: last_year?.counts(size),
    }),
    needs: draft.needs.fitted_to(plan),
    saved: draft.saved.map(stamp => byline(db, stamp)),
    request: access.request(db, user, year, district_id)
      .map(it => requests.show(db, plan, it, last_year)),
  }
}

// The page names the district, so that someone who has been moved can't fill in the wrong one's.
export mutation save(
  user: User,
  edit db: State,
  edit tx: Tx,
  year: Int,
  district_id: Text,
  change: Edit<Needs>,
) -> Needs {
  save_draft(user, edit db, tx, year, district_id, change)
}

// Saves the form and hands it in at once, so what's handed in is just what the engineer saw.
export mutation hand_in(
  user: User,
  edit db: State,
  edit tx: Tx,
  year: Int,
  district_id: Text,
  change: Edit<Needs>,
) -> Needs {
  needs = save_draft(user, edit db, tx, year, district_id, change)
  if needs.lines.is_empty() {
    fail calls.invalid("Procurement hasn't listed any sizes yet.")
  }

  stamp = Stamp(tx)
  var history = access.request(db, user, year, district_id)?.history else []
  history.push(Event { step: :handed_in(needs), stamp })
  request = Request { status: :handed_in, needs, handed_in: stamp, history }
  db.requests.put((year, district_id), Private(district_id, request))
  needs
}

fn save_draft(
  user: User,
  edit db: State,
  tx: Tx,
  year: Int,
  district_id: Str,
  change: Edit<Needs>,
) -> Needs {
  plan = access.plan_to_request_from(db, user, year, district_id)
  if is_handed_in(access.request(db, user, year, district_id)) {
    fail calls.invalid(
      "This request has been handed in. To change it, ask procurement to return it."
    )
  }

  typed = change.over(access.draft(db, user, year, district_id).needs.fitted_to(plan))
  typed.check_fit(plan)
  needs = typed.fitted_to(plan)
  saved = Stamp(tx)
  db.drafts.put((year, district_id), Private(district_id, SavedDraft { needs, saved }))
  needs
}
