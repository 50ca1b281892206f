// The board, which has a row for each proposal that the user may see.
import time
import server/backend { User }
import ./state { State }

pub data BoardRow { key id: Text, name: Text, address: Text, applicant: Text, hearing: time.Date }

export query rows(user: User, db: State) -> List<BoardRow> {
  db.proposals_for(user).map(((id, proposal)) => BoardRow {
    id,
    name: proposal.details.name,
    address: proposal.details.address,
    applicant: db.name_of(proposal.details.applicant_id),
    hearing: proposal.details.hearing,
  })
}
