// Certifying a proposal, and reopening one. Each call brings the `CaseFile.version` that the
// planner saw, so that they decide on the proposal as it is.
import calls { Seen }
import server/backend { Tx, User }
import ./proposal { Certificate }
import ./state { State }
import ./texts { Message }

const changed_meanwhile = "This proposal has changed since you saw it. Check it, and try again."

export mutation certify(
  user: User,
  edit db: State,
  edit tx: Tx,
  id: Text,
  seen_version: Seen<Int>,
) {
  var proposal = db.proposal_to_plan(user, id)

  // This comes first, since its refusal says more than that something has changed.
  proposal.certify(Certificate { planner_id: user.id, at: tx.now })
  seen_version.check_unchanged(db.version_for(user, id), message: changed_meanwhile)
  tally = proposal.tally()
  db.record(tx, id, proposal, :certified(tally.firm, tally.target))
}

export mutation reopen(
  user: User,
  edit db: State,
  edit tx: Tx,
  id: Text,
  seen_version: Seen<Int>,
  reason: Message,
) {
  var proposal = db.proposal_to_plan(user, id)
  proposal.reopen()
  seen_version.check_unchanged(db.version_for(user, id), message: changed_meanwhile)
  db.record(tx, id, proposal, :reopened(reason))
}
