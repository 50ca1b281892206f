// Certifying a proposal, and reopening one. Each call brings the `CaseFile.version` that the
// planner saw, so that they decide on the proposal as it is.
import calls { Seen }
import server/backend { Tx, User }
import ./proposal { Certificate, Proposal }
import ./state { State }
import ./texts { Message }

const changed_meanwhile = "This proposal has changed since you saw it. Check it, and try again."

export mutation certify(
  user: User,
  edit db: State,
  edit tx: Tx,
  id: Text,
  seen_version: Seen<Int>,
) {
  claim succeeds
    == (state.is_planner(user)
      and seen_version.value == old db.version(id)
      and old db.saved(id) is some(was)
      and was.certificate is none
      and was.tally().firm >= was.details.bonus.target
      and was.tally().doubtful == 0)

  claim if succeeds and old db.saved(id) is some(was) {
    db.has_recorded(
      old db,
      id,
      Proposal { ..was, certificate: Certificate { planner_id: user.id, at: tx.now } },
      :certified(was.tally().firm, was.details.bonus.target),
    )
  }

  var proposal = db.proposal_to_plan(user, id)

  // This comes first, since its refusal says more than that something has changed.
  proposal.certify(Certificate { planner_id: user.id, at: tx.now })
  seen_version.check_unchanged(db.version_for(user, id), message: changed_meanwhile)
  tally = proposal.tally()
  db.record(tx, id, proposal, :certified(tally.firm, tally.target))
}

export mutation reopen(
  user: User,
  edit db: State,
  edit tx: Tx,
  id: Text,
  seen_version: Seen<Int>,
  reason: Message,
) {
  claim succeeds
    == (state.is_planner(user)
      and seen_version.value == old db.version(id)
      and old db.saved(id)?.certificate is not none)

  claim if succeeds and old db.saved(id) is some(was) {
    db.has_recorded(old db, id, Proposal { ..was, certificate: none }, :reopened(reason))
  }

  var proposal = db.proposal_to_plan(user, id)
  proposal.reopen()
  seen_version.check_unchanged(db.version_for(user, id), message: changed_meanwhile)
  db.record(tx, id, proposal, :reopened(reason))
}
