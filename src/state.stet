// What the server saves, and the rules that it follows. Rows are held in memory, and each change is
// synced to a log on disk before the reply is sent.
import server/members
import server/private_rows { Private }
import server/saved_state
import server/store
import ./plan { Plan }
import ./request { is_handed_in, Request, SavedDraft }
import ./roles { Role }

// A form shows the message that follows each `where`.
pub type UserName = Text
  where not it.is_blank() and it.char_count() <= 100, "Enter a name of up to 100 characters."

pub type State {
  // By user id. Show these to others, and not email addresses.
  pub names: store.Table<Text, UserName> = store.Table(),
  pub plans: store.Table<Int, Plan> = store.Table(),  // by year

  // The id of the district that each engineer works in, by user id.
  pub postings: store.Table<Text, Text> = store.Table(),

  // By year and district id. The district owns each row, and only access.stet can look inside.
  pub drafts: store.Table<(Int, Text), Private<SavedDraft>> = store.Table(),
  pub requests: store.Table<(Int, Text), Private<Request>> = store.Table(),
}

pub State is store.Tables

pub const database = saved_state.Database<State>.new()

// Users sign in with an email address that they've shown is theirs. Their session is in a cookie.
pub const store_options: saved_state.Options = saved_state.Options {
  members: members.Options {
    token_transport: :cookie,
    names: :confirmed_emails,
    // So that an admin who leaves can be removed by another. Any admin can then demote or disable
    // the rest, so say that in your README.
    top_role: Role.admin.rank(),
  },
}

pub State is saved_state.Stored {
  keeps_members = true
  keeps_jobs = true
  staff_role = Role.officer.rank()  // The lowest rank for an export that takes `Staff`.

  // This runs after every change, whichever mutation, job or sign-up made it. If a rule is broken,
  // nothing is saved. Each `proved require` has `stet prove` show that no mutation breaks its rule.
  fn rules(before: State, after: State, edit tx: saved_state.Tx) {
    State { names, plans, postings, drafts, requests } = after
    is_officer = tx.role >= Role.officer.rank()

    only_own_name = names.all_changes(before.names, (member_id, _, _) => member_id == tx.user_id)
    tx.guard_rule("only an officer can set someone else's name", only_own_name or is_officer)

    officers_plan = plans.all_changes(before.plans, (_, _, _) => is_officer)
    kept_officers_plan = tx.keeps_rule("only an officer changes a year's plan", officers_plan)
    proved require kept_officers_plan

    officers_post = postings.all_changes(before.postings, (_, _, _) => is_officer)
    kept_officers_post = tx.keeps_rule("only an officer says who works where", officers_post)
    proved require kept_officers_post

    posting = if is_officer { none } else { before.postings.get(tx.user_id) }
    own_drafts = drafts.all_changes(before.drafts, ((year, district_id), _, draft) => {
      goes_with_district = draft is none and plans.get(year)?.has_district(district_id) == false
      posting == district_id or goes_with_district
    })

    kept_own_drafts = tx.keeps_rule("only a district's engineers change its draft", own_drafts)
    proved require kept_own_drafts

    own_hand_ins = requests.all_changes(before.requests, ((_, district_id), old_row, new_row) => {
      request = inside(new_row) else return true
      if request.status is not :handed_in { return true }
      posting == district_id
        and request.handed_in.user_id == tx.user_id
        and not is_handed_in(inside(old_row))
    })

    kept_own_hand_ins = tx.keeps_rule(
      "only a district's engineers hand in its request, and they can't change it afterward",
      own_hand_ins,
    )
    proved require kept_own_hand_ins

    officers_decide = requests.all_changes(before.requests, (_, old_row, new_row) => {
      request = inside(new_row) else return true
      if request.status is :handed_in { return true }
      earlier = inside(old_row) else return false
      is_own_acceptance = request.status is :accepted and request.handed_in.user_id == tx.user_id
      is_officer
        and not is_own_acceptance
        and earlier.status is not :returned
        and request.needs == earlier.needs
        and request.handed_in == earlier.handed_in
    })

    kept_officers_decide = tx.keeps_rule(
      "only an officer decides on a request, as it was handed in, and nobody accepts their own",
      officers_decide,
    )
    proved require kept_officers_decide

    history_grows = requests.all_changes(before.requests, (_, old_row, new_row) => {
      history = inside(new_row)?.history else return false
      earlier = inside(old_row)?.history else []
      history.size == earlier.size + 1 and history[..earlier.size] == earlier
    })

    kept_history = tx.keeps_rule("a request's history is only ever added to", history_grows)
    proved require kept_history
  }
}

// This is for the rules alone, which the claim in main.stet sees to.
fn inside(row: Private<Request>?) -> Request? {
  stored = try row
  stored.read(private_rows.read_as(stored.owner))
}
