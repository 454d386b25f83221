// What the server saves, and the rules that it follows. Rows are held in memory, and each change is
// synced to a log on disk before the reply is sent.
import server/members
import server/private_rows { Private }
import server/saved_state
import server/store
import ./invariants { is_valid, plans_pass, requests_pass }
import ./plan { Plan }
import ./request { Request, SavedDraft }
import ./roles { Role }
import ./rules

// A form shows the message that follows each `where`.
pub type UserName = Text
  where not it.is_blank() and it.char_count() <= 100, "Enter a name of up to 100 characters."

pub type State {
  // By user id. Show these to others, and not email addresses.
  pub names: store.Table<Text, UserName> = store.Table(),
  pub plans: store.Table<Int, Plan> = store.Table(),  // by year

  // The id of the district that each engineer works in, by user id.
  pub postings: store.Table<Text, Text> = store.Table(),

  // By year and district id. The district owns each row, and only access.stet can look inside.
  pub drafts: store.Table<(Int, Text), Private<SavedDraft>> = store.Table(),
  pub requests: store.Table<(Int, Text), Private<Request>> = store.Table(),
}

pub State is store.Tables

pub const database = saved_state.Database<State>.new()

// Users sign in with an email address that they've shown is theirs. Their session is in a cookie.
pub const store_options: saved_state.Options = saved_state.Options {
  members: members.Options {
    token_transport: :cookie,
    names: :confirmed_emails,
    // So that an admin who leaves can be removed by another. Any admin can then demote or disable
    // the rest.
    top_role: Role.admin.rank(),
  },
}

pub State is saved_state.Stored {
  keeps_members = true
  keeps_jobs = true
  staff_role = Role.officer.rank()  // The lowest rank for an export that takes `Staff`.

  // This runs after every change, whichever mutation, job or sign-up made it. If a rule is broken,
  // nothing is saved. Each `proved require` has `stet prove` show that no mutation breaks its rule.
  fn rules(before: State, after: State, edit tx: saved_state.Tx) {
    // A new table won't compile until it's listed here, which is a reminder to give it a rule.
    State { names: _, plans: _, postings: _, drafts: _, requests: _ } = after

    own_name = tx.keeps_rule(
      "only an officer can set someone else's name",
      rules.own_name(before, after, tx),
    )
    proved require own_name

    officers_plan = tx.keeps_rule(
      "only an officer changes a plan, or says who works where",
      rules.officers_plan(before, after, tx),
    )
    proved require officers_plan

    own_drafts = tx.keeps_rule(
      "only a district's engineers change its draft",
      rules.own_drafts(before, after, tx),
    )
    proved require own_drafts

    own_hand_ins = tx.keeps_rule(
      "only a district's engineers hand in its request, and they can't change it afterward",
      rules.own_hand_ins(before, after, tx),
    )
    proved require own_hand_ins

    officers_decide = tx.keeps_rule(
      "only an officer decides on a request, as it was handed in, and nobody accepts their own",
      rules.officers_decide(before, after, tx),
    )
    proved require officers_decide

    history_grows =
      tx.keeps_rule("a request's history is only ever added to", rules.history_grows(before, after))
    proved require history_grows

    final_years_stay = tx.keeps_rule(
      "while an order is final, nothing in its year changes",
      rules.final_years_stay(before, after),
    )
    proved require final_years_stay

    history_is_true = tx.keeps_rule(
      "a request's newest event says what happened, who did it and when",
      rules.history_is_true(before, after, tx),
    )
    proved require history_is_true

    stamps_are_true = tx.keeps_rule(
      "a draft or a final order says who saved it and when",
      rules.stamps_are_true(before, after, tx),
    )
    proved require stamps_are_true

    // No mutation makes the rows invalid. Only a test skips this.
    if not tx.skips_proof {
      proved require if is_valid(before) { is_valid(after) }
    }
  }

  // This runs after `rules`, and also on all the rows when a new release starts.
  fn invariants(before: State, after: State, edit checks: saved_state.Checks) {
    has_no_repeats = plans_pass(before, after, invariants.has_no_repeats)
    checks.guard_rule("a plan lists nothing twice", has_no_repeats)

    has_its_groups = plans_pass(before, after, invariants.has_its_groups)
    checks.guard_rule("a district's groups exist", has_its_groups)

    has_few_groups_each = plans_pass(before, after, invariants.has_few_groups_each)
    checks.guard_rule("a district is in at most 20 groups, once each", has_few_groups_each)

    is_planned = requests_pass(before, after, invariants.is_planned)
    checks.guard_rule("what a request asks for stays in the plan", is_planned)

    has_distinct_lines = requests_pass(before, after, invariants.has_distinct_lines)
    checks.guard_rule("a request has no size twice", has_distinct_lines)

    is_reviewed_if_final = requests_pass(before, after, invariants.is_reviewed_if_final)
    checks.guard_rule("an order isn't final while a request is waiting", is_reviewed_if_final)

    // This is a step toward the next line.
    proved require if checks.have_passed() {
      has_no_repeats
        and has_its_groups
        and has_few_groups_each
        and is_planned
        and has_distinct_lines
        and is_reviewed_if_final
    }

    // These tests miss nothing, so the server never starts on rows that aren't valid.
    proved require if is_valid(before) and checks.have_passed() { is_valid(after) }
  }
}
