// What the server saves. Rows are held in memory, and each change is synced to a log on disk before
// the reply is sent. rules.stet has the rules that every change must follow, and the questions
// about these rows are in state_timelines.stet, state_unconfirmed.stet and state_lookups.stet.
part rules
part soundness
part state_lemmas
part state_lookups
part state_meaning
part state_timelines
part state_unconfirmed

import unicode
import server/members
import server/private_rows { Private }
import server/saved_state
import server/store
import ../share/elements { Element }
import ./roles { Role }
import ./timeline { Celsius, Remark, Replacement, Report, Run, Span, Timeline }

// A form shows the message that follows each `where`.
pub type UserName = Text
  where not it.is_blank() and it.char_count() <= 100, "Enter a name of up to 100 characters."

pub type TubeName = Text
  where not it.is_blank() and it.char_count() <= 40, "Enter a name of up to 40 characters."

pub type NoteText = Text where it.char_count() <= 5_000, "Keep your notes to 5,000 characters."

pub data TubeDetails { name: TubeName, description: Remark, max_temperature: Celsius }

// A furnace's tube. It keeps its name and its id when it's replaced.
pub data Tube { details: TubeDetails, is_retired: Bool = false }

pub fn Tube.can_run_at(self, temperature: Int) -> Bool {
  not @is_retired and temperature <= @details.max_temperature
}

pub data RunIndexes { tube: store.Index<Text>, owner: store.Index<Text> }

pub RunIndexes is store.Indexes<Text, Run> {
  fn add_keys(edit self, _id: Text, run: Run) {
    @tube.add(run.tube_id)
    @owner.add(run.owner_id)
  }
}

pub data ReplacementIndexes { tube: store.Index<Text> }

pub ReplacementIndexes is store.Indexes<Text, Replacement> {
  fn add_keys(edit self, _id: Text, replacement: Replacement) { @tube.add(replacement.tube_id) }
}

// A manager's word that a replacement was made. One that has begun is unconfirmed without it.
pub data Confirmation { manager_id: Text, at: Moment }

// A replacement that wasn't made. Only the history and the warnings show it, and it cleans nothing.
pub data Skip { replacement: Replacement, manager_id: Text, at: Moment, reason: Remark }

pub data SkipIndexes { tube: store.Index<Text> }

pub SkipIndexes is store.Indexes<Text, Skip> {
  fn add_keys(edit self, _id: Text, skip: Skip) { @tube.add(skip.replacement.tube_id) }
}

pub data ReportIndexes { tube: store.Index<Text> }

pub ReportIndexes is store.Indexes<Text, Report> {
  fn add_keys(edit self, _id: Text, report: Report) { @tube.add(report.tube_id) }
}

// A report that was a mistake. Only the tube's history shows it, and it counts for nothing.
pub data Withdrawal { report: Report, withdrawer_id: Text, at: Moment, reason: Remark }

pub data WithdrawalIndexes { tube: store.Index<Text> }

pub WithdrawalIndexes is store.Indexes<Text, Withdrawal> {
  fn add_keys(edit self, _id: Text, withdrawal: Withdrawal) { @tube.add(withdrawal.report.tube_id) }
}

// Tells a run's owner that a manager has canceled it or ended it. It's kept until they dismiss it.
pub data Notice { run: Run, manager_id: Text, reason: Remark }

// The elements that an exposed run's owner has been told of, and has dismissed.
pub data Dismissal { elements: List<Element> }

pub type State {
  // By user id. Show these to others, and not email addresses.
  pub names: store.Table<Text, UserName> = store.Table(),
  pub tubes: store.Table<Text, Tube> = store.Table(),
  pub runs: store.Table<Text, Run, store.InMemory, RunIndexes> = store.Table(),
  pub replacements: store.Table<Text, Replacement, store.InMemory, ReplacementIndexes> =
    store.Table(),
  pub reports: store.Table<Text, Report, store.InMemory, ReportIndexes> = store.Table(),
  pub cancellations: store.Table<Text, Notice> = store.Table(),  // by run id
  pub endings: store.Table<Text, Notice> = store.Table(),  // by run id, with the run as it ended
  pub dismissals: store.Table<Text, Dismissal> = store.Table(),  // by run id

  // By replacement id. A replacement moves to `skips` as it's skipped, even if it was confirmed.
  pub confirmations: store.Table<Text, Confirmation> = store.Table(),
  pub skips: store.Table<Text, Skip, store.InMemory, SkipIndexes> = store.Table(),

  // By report id. A report moves here as it's withdrawn.
  pub withdrawals: store.Table<Text, Withdrawal, store.InMemory, WithdrawalIndexes> = store.Table(),

  // By run id. These may be unpublished research, so only access.own_note can look inside one.
  pub notes: store.Table<Text, Private<NoteText>> = store.Table(),
}

pub State is store.Tables

pub const database = saved_state.Database<State>.new()

// Users sign in with an email address that they've shown is theirs. Their session is in a cookie.
pub const store_options: saved_state.Options = saved_state.Options {
  members: members.Options {
    token_transport: :cookie,
    names: :confirmed_emails,
    // So that an admin who leaves can be removed by another.
    top_role: Role.admin.rank(),
  },
}
