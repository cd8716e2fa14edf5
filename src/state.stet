// What the server saves, and the rules that it follows. Rows are held in memory, and each change is
// synced to a log on disk before the reply is sent.
import codec
import sha256
import server/members
import server/private_rows { Private }
import server/saved_state
import server/store
import ./facts
import ./gathering { Gathering }
import ./roles { Role }
import ./rules

// A form shows the message that follows each `where`.
pub type UserName = Text
  where not it.is_blank() and it.char_count() <= 100, "Enter a name of up to 100 characters."

pub data GatheringIndexes {
  organizer: store.Index<Text>,
  person: store.Index<Text>,  // the organizer, and each guest who has joined
  link: store.Index<Text>,    // by `link_key`
  deadline: store.Due,
}

pub GatheringIndexes is store.Indexes<Text, Private<Gathering>> {
  fn add_keys(edit self, _id: Text, stored: Private<Gathering>) {
    saved = stored.read_for_index(@link)
    @organizer.add(saved.organizer_id)
    @person.add(saved.organizer_id)
    @link.add(link_key(saved.group_code))
    @deadline.add(saved.deadline?.due_at())
    for _, guest in saved.guests {
      if guest.seat is :joined(user_id) and user_id != saved.organizer_id { @person.add(user_id) }
      if guest.link is some(link) { @link.add(link_key(link.code)) }
    }
  }
}

// An index isn't private, so it holds only a hash of each link's code.
pub fn link_key(code: Str) -> Text { codec.hex(sha256.sha256(code)) }

pub type State {
  // By user id. Other people are shown these, and not email addresses.
  pub names: store.Table<Text, UserName> = store.Table(),

  // By id. Each is owned by its organizer, and access.stet opens it for their guests too.
  pub gatherings: store.Table<Text, Private<Gathering>, store.InMemory, GatheringIndexes> =
    store.Table(),
}

pub fn State.add(edit self, id: Str, take started: Gathering) {
  owner = copy started.organizer_id
  @gatherings.insert(id, Private(owner, started))
}

pub fn State.save(edit self, id: Str, take changed: Gathering) {
  claim identical(@saved(id), some(old changed))
  claim @gatherings.differs_only_at(old @gatherings, id)

  owner = copy changed.organizer_id
  @gatherings.put(id, Private(owner, changed))
}

// What's saved under an id. Only claims can call this.
pub spec fn State.saved(self, id: Str) -> Gathering? { contents(@gatherings.row(id)) }

// Whether only this gathering differs from `before`, and `is_right` of it as it was and as it is.
pub spec fn State.has_edit(
  self,
  before: State,
  id: Str,
  is_right: fn(Gathering, Gathering) -> Bool,
) -> Bool {
  @gatherings.differs_only_at(before.gatherings, id)
    and before.saved(id) is some(was)
    and @saved(id) is some(saved)
    and is_right(was, saved)
}

pub State is store.Tables

pub const database = saved_state.Database<State>.new()

// Users sign in with an email address that they've shown is theirs. Their session is in a cookie.
pub const store_options: saved_state.Options = saved_state.Options {
  members: members.Options {
    token_transport: :cookie,
    names: :confirmed_emails,
    // Any admin can demote or disable the rest, so that one who leaves can be removed.
    top_role: Role.admin.rank(),
  },
}

pub State is saved_state.Stored {
  keeps_members = true
  keeps_jobs = true
  staff_role = Role.staff.rank()  // The lowest rank for an export that takes `Staff`.

  // This runs after every change, whichever mutation, job or sign-up made it. If a rule is broken,
  // nothing is saved. state.tests breaks each one on purpose.
  fn rules(before: State, after: State, edit tx: saved_state.Tx) {
    // This names every table, so that a new one can't be left without a rule by accident.
    State { names, gatherings } = after

    only_own_name = names.all_changes(before.names, (member_id, _, _) => member_id == tx.user_id)
    tx.guard_rule(
      "only staff can set someone else's name",
      only_own_name or tx.role >= Role.staff.rank(),
    )

    (user_id, now) = (copy tx.user_id, tx.now)
    own_answers =
      all_edits(before, after, (was, saved) => rules.keeps_others_answers(was, saved, user_id))
    kept_answers = tx.keeps_rule("only guests change their own answers", own_answers)
    proved require kept_answers

    kept_dates =
      tx.keeps_rule("a date is never moved", all_edits(before, after, rules.moves_no_date))
    proved require kept_dates

    kept_ids = tx.keeps_rule("no id is used twice", all_edits(before, after, rules.reuses_no_id))
    proved require kept_ids

    own_names =
      all_edits(before, after, (was, saved) => rules.keeps_names_and_links(was, saved, user_id))
    kept_names = tx.keeps_rule("nobody renames another guest or changes a personal link", own_names)
    proved require kept_names

    own_seats =
      all_edits(before, after, (was, saved) => rules.keeps_others_seats(was, saved, user_id))
    kept_seats = tx.keeps_rule("nobody joins or leaves for someone else", own_seats)
    proved require kept_seats

    single_places =
      all_edits(before, after, (was, saved) => rules.takes_no_second_place(was, saved, user_id))
    kept_single = tx.keeps_rule("nobody takes a second place", single_places)
    proved require kept_single

    kept_reserved = tx.keeps_rule(
      "the organizer takes no place that's kept for a guest",
      all_edits(before, after, rules.keeps_organizer_out_of_kept_places),
    )
    proved require kept_reserved

    genuine_matches =
      all_edits(before, after, (was, saved) => rules.keeps_matches_genuine(was, saved, user_id))
    kept_matches =
      tx.keeps_rule("the organizer says who a named guest is, and nothing is lost", genuine_matches)
    proved require kept_matches

    own_plans = all_edits(
      before,
      after,
      (was, saved) => was.organizer_id == user_id or rules.keeps_plan(was, saved, user_id),
    )
    kept_plans = tx.keeps_rule("only the organizer changes the plan", own_plans)
    proved require kept_plans

    genuine_requests =
      all_edits(before, after, (was, saved) => rules.keeps_requests_genuine(was, saved, user_id))
    kept_requests =
      tx.keeps_rule("the organizer asks a rescuer, who alone replies", genuine_requests)
    proved require kept_requests

    nothing_dropped =
      all_edits(before, after, (was, saved) => rules.drops_nothing(was, saved, user_id))
    kept_everything = tx.keeps_rule("no answer, request or reply is dropped", nothing_dropped)
    proved require kept_everything

    sound_fixes =
      all_edits(before, after, (was, saved) => rules.fixes_only_what_works(was, saved, now))
    kept_fixes = tx.keeps_rule("a date is fixed only while it works", sound_fixes)
    proved require kept_fixes

    owed_reminders = all_edits(
      before,
      after,
      (was, saved) => rules.reminds_only_who_owes(was, saved, user_id, now),
    )
    kept_owed =
      tx.keeps_rule("the organizer or their day reminds a guest who owes an answer", owed_reminders)
    proved require kept_owed

    spaced_reminders =
      all_edits(before, after, (was, saved) => rules.spaces_reminders(was, saved, now))
    kept_spaced = tx.keeps_rule("nobody is reminded twice within 24 hours", spaced_reminders)
    proved require kept_spaced

    bare_reminders =
      all_edits(before, after, (was, saved) => rules.keeps_reminders_apart(was, saved, user_id))
    kept_bare = tx.keeps_rule("a reminder changes nothing else, and isn't reworded", bare_reminders)
    proved require kept_bare

    timely_days =
      all_edits(before, after, (was, saved) => rules.keeps_deadline(was, saved, user_id, now))
    kept_days = tx.keeps_rule("an answer-by day does each duty once, and nothing else", timely_days)
    proved require kept_days

    own_rows = gatherings.all_changes(
      before.gatherings,
      (_, old_row, new_row) => match (contents(old_row), contents(new_row)) {
        (some(was), some(saved)) => was.organizer_id == saved.organizer_id
        (some(row), none) | (none, some(row)) => row.organizer_id == user_id
        (none, none) => true
      },
    )
    kept_owners = tx.keeps_rule("only the organizer starts or deletes a gathering", own_rows)
    proved require kept_owners

    kept_listed = tx.keeps_rule(
      "answers and requests are for listed dates",
      stays_true(before, after, facts.names_only_listed_dates),
    )
    proved require kept_listed

    kept_joined = tx.keeps_rule(
      "only a guest who has joined has answers or requests",
      stays_true(before, after, facts.hears_only_from_joined_guests),
    )
    proved require kept_joined

    kept_fixed_date = tx.keeps_rule(
      "the fixed date is on the list",
      stays_true(before, after, facts.lists_its_fixed_date),
    )
    proved require kept_fixed_date
  }
}

// A proof starts from any rows at all, so it needs the exception for one that was already wrong.
// No change can make such a row, since each fact is true of an empty gathering.
fn stays_true(before: State, after: State, fact: fn(Gathering) -> Bool) -> Bool {
  all_edits(before, after, (was, saved) => fact(saved) or not fact(was))
}

// Tests each gathering that a change saves, as it was and as it is. A new one is compared with one
// that has no dates or guests yet.
fn all_edits(before: State, after: State, rule: fn(Gathering, Gathering) -> Bool) -> Bool {
  after.gatherings.all_changes(before.gatherings, (_, old_row, new_row) => {
    saved = contents(new_row) else return true
    rule(contents(old_row) else saved.emptied(), saved)
  })
}

fn contents(row: Private<Gathering>?) -> Gathering? {
  stored = try row
  stored.read(private_rows.read_as(stored.owner))
}
