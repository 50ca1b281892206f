// One proposal, as the page shows it. Its applicant may read all of this.
import fields
import extra/text_order
import server/backend { User }
import ./proposal { Details, Proposal }
import ./state { State }

pub data CaseFile {
  key id: Text,
  details: Details,
  applicant: Text,
  submission: Int,
  sheets: List<SheetRow>,
}

pub data SheetRow { key number: Text, title: Text, revision: Int }

pub SheetRow is fields.Fields

export query get(user: User, db: State, id: Text) -> CaseFile {
  CaseFile(db, id, db.proposal_for(user, id))
}

pub fn CaseFile.new(db: State, id: Str, proposal: Proposal) -> CaseFile {
  CaseFile {
    id,
    details: proposal.details,
    applicant: db.name_of(proposal.details.applicant_id),
    submission: proposal.drawings.submission,
    sheets: sheet_rows(proposal),
  }
}

fn sheet_rows(proposal: Proposal) -> List<SheetRow> {
  var rows = proposal.drawings.sheets.map((number, sheet) => SheetRow {
    number,
    title: sheet.title,
    revision: sheet.revision,
  })

  text_order.sort_by(edit rows, row => row.number)
  rows
}
