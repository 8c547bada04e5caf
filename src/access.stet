// Who may do what. Everyone who is signed in reads the whole book, and an export that's only for
// managers takes `Staff`. Every other test of who the user is goes here, apart from the second
// opinions that rules.stet and the claims give.
import calls
import server/backend { Staff, User }
import server/private_rows
import ./roles { Role }
import ./state { Notice, NoteText, State, Tube }
import ./timeline { Replacement, Report, Run, Span }

pub fn is_manager(user: User) -> Bool { user.role >= Role.manager.rank() }

// ## Accounts

pub fn is_admin(user: User) -> Bool { user.role >= Role.admin.rank() }

pub fn check_is_admin(staff: Staff) {
  if staff.role < Role.admin.rank() { fail calls.forbidden("You aren't allowed to do that.") }
}

// Whether to offer changes to that member's account. server/members is what refuses them.
pub fn may_change_account(staff: Staff, member_id: Str, rank: Int) -> Bool {
  rank < staff.role
    or (rank == staff.role and staff.role >= Role.admin.rank() and member_id != staff.id)
}

// ## Tubes

pub fn tube_in_service(db: State, id: Str) -> Tube {
  found = tube(db, id)
  if found.is_retired { fail calls.invalid("{found.details.name} has been retired.") }
  found
}

pub fn tube(db: State, id: Str) -> Tube {
  db.tubes.get(id) else fail calls.not_found("There's no such tube.")
}

// ## Runs

pub type RunAction = change | cancel | end_early
pub type Stage = planned | under_way | finished

pub fn stage(span: Span, now: Moment) -> Stage {
  if not span.has_begun(now) { :planned } else if now < span.end { :under_way } else { :finished }
}

pub fn owns(user: User, run: Run) -> Bool { run.owner_id == user.id }

// A manager hears of everyone's runs that are at risk, since a replacement could save them.
pub fn hears_of_risk(user: User, run: Run) -> Bool { owns(user, run) or is_manager(user) }

// Returns why `user` may not do `action` to this run, or none if they may. The page is told the
// answers too, so it offers only what the server would allow.
pub fn run_refusal(user: User, now: Moment, run: Run, action: RunAction) -> Str? {
  // No run can hold a tube against a manager, who may cancel it or end it until it's over.
  spec way_out = if now <= run.span.start { RunAction.cancel } else { RunAction.end_early }
  claim if user.role >= Role.manager.rank() and now < run.span.end and action == way_out {
    result is none
  }

  run_rules(action, stage(run.span, now), is_owner: owns(user, run), is_manager: is_manager(user))
}

// The first row that matches wins.
table run_rules(action: RunAction, stage: Stage, is_owner: Bool, is_manager: Bool) -> Str? {
  :cancel            | :planned   | _     | true  => none
  :change or :cancel | _          | false | _     => "That isn't your run."
  :end_early         | _          | false | false => "That isn't your run."
  _                  | :finished  | _     | _     => "That run is over, so it stays in the book."
  :change or :cancel | :planned   | true  | _     => none
  :change or :cancel | :under_way | true  | _     => "That run has begun, so it can only be ended early."
  :end_early         | :planned   | _     | _     => "That run hasn't begun, so cancel it instead."
  :end_early         | :under_way | _     | _     => none
}

pub fn run(db: State, id: Str) -> Run {
  db.runs.get(id)
    else fail calls.not_found("That run isn't in the book. It may have been canceled.")
}

// Returns the run if `user` may do `action` to it.
pub fn run_for(db: State, user: User, now: Moment, id: Str, action: RunAction) -> Run {
  saved = run(db, id)
  if run_refusal(user, now, saved, action) is some(reason) { fail calls.forbidden(reason) }
  saved
}

// The user's runs that a manager has canceled, by run id.
pub fn own_cancellations(db: State, user: User) -> Map<Text, Notice> {
  db.cancellations.all().to_map().filter((_, it) => owns(user, it.run))
}

// Those that a manager has ended.
pub fn own_endings(db: State, user: User) -> Map<Text, Notice> {
  db.endings.all().to_map().filter((_, it) => owns(user, it.run))
}

pub fn owns_run(db: State, user: User, id: Str) -> Bool { owns(user, run(db, id)) }

// Gives "" if there's no note on that run, or if it's someone else's.
pub fn own_note(db: State, user: User, run_id: Str) -> NoteText {
  claim result == "" or db.notes.row(run_id)?.owner == user.id

  stored = db.notes.get(run_id) else return ""
  copy (stored.read(private_rows.read_as(user.id)) else return "")
}

// ## Replacements

pub fn may_change(user: User, now: Moment, replacement: Replacement) -> Bool {
  is_manager(user) and not replacement.span.has_begun(now)
}

// Whether a run that depends on a replacement keeps this manager from removing it.
pub fn stops_removal(manager_id: Str, dependent: Run) -> Bool { dependent.owner_id != manager_id }

// Whether to offer a removal. The mutation finds out for itself, so that it can say what's wrong.
pub fn may_remove(user: User, now: Moment, replacement: Replacement, dependents: [Run]) -> Bool {
  may_change(user, now, replacement) and not dependents.any(run => stops_removal(user.id, run))
}

pub fn planned_replacement(db: State, now: Moment, id: Str) -> Replacement {
  if db.skips.has(id) {
    fail calls.invalid("That replacement was skipped, and that's final.")
  }

  found = db.replacements.get(id) else fail calls.not_found("That replacement has been removed.")
  if found.span.has_begun(now) {
    fail calls.invalid("That replacement has already begun, so it can't be changed.")
  }

  found
}

pub fn begun_replacement(db: State, now: Moment, id: Str) -> Replacement {
  found = db.replacements.get(id) else fail calls.not_found("That replacement isn't in the book.")
  if not found.span.has_begun(now) { fail calls.invalid("That replacement hasn't begun yet.") }
  found
}

// ## Reports

pub fn is_author(user: User, report: Report) -> Bool { report.reporter_id == user.id }

pub fn may_withdraw(user: User, report: Report) -> Bool {
  is_author(user, report) or is_manager(user)
}
