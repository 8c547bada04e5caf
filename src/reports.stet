// Reports of contamination that no run declared. A report is a fact, so it's accepted even if it
// puts someone's run at risk.
import calls
import server/backend { Tx, User }
import ./access
import ./refusals
import ./state { State, Withdrawal }
import ./timeline { Elements, Remark, Report }

// With no `dated`, the elements count from now. They do too if it `is_suggested` by a device whose
// clock is ahead, since that's no mistake of the person's.
export mutation add(
  _user: User,
  edit db: State,
  edit tx: Tx,
  tube_id: Text,
  found: Elements,
  remark: Remark,
  dated: Moment? = none,
  is_suggested: Bool = false,
) -> Text {
  claim if succeeds {
    db.reports.row(result) is some(report)
      and report.tube_id == tube_id
      and report.found == found
      and report.since
        == if dated is some(at) and (at <= tx.now or not is_suggested) { at } else { tx.now }
  }

  _ = access.tube(db, tube_id)
  if found.is_empty() {
    fail calls.invalid("Choose the elements that were found.", field: "found")
  }

  asked = dated else tx.now
  since = if is_suggested { min(asked, tx.now) } else { asked }
  if refusals.for_dating(since, tx.now) is some(reason) {
    fail calls.invalid(reason, field: "dated")
  }

  id = tx.new_id()
  made_later = if since < tx.now { some(tx.now) } else { none }
  db.reports.insert(id, Report {
    tube_id,
    reporter_id: tx.user_id,
    since,
    found,
    remark,
    made_later,
  })

  id
}

// For a report that was a mistake. Reports are never edited, so its id says which one was seen.
// Only a manager who is withdrawing someone else's needs a reason.
export mutation withdraw(user: User, edit db: State, edit tx: Tx, id: Text, reason: Remark = "") {
  report = db.reports.get(id) else return
  if not access.may_withdraw(user, report) { fail calls.forbidden("That isn't your report.") }
  if not access.is_author(user, report) and reason.is_blank() {
    fail calls.invalid("Say why it's being withdrawn.", field: "reason")
  }

  db.withdrawals.insert(id, Withdrawal { report, withdrawer_id: tx.user_id, at: tx.now, reason })
  db.reports.remove(id)
}
