// The planner's forms for opening a proposal, and for editing its details.
import editing { Draft }
import router
import ../../share/schedule { Bonus }
import ../../src/case_file { CaseFile }
import ../../src/people { Person }
import ../../src/planning
import ../../src/proposal { Details }
import ./form_parts { Field, FormButtons }
import ./layout { Shell }

view NewProposalScreen() at "/new" in Shell {
  live everyone = await Server.people.list()
  var draft = Draft<Details>.blank()

  <title>"New proposal"</title>
  <form
    class="card page-form"
    edits={edit @draft}
    key={1}
    on.submit={
      id = await Server.planning.open(form)
      router.push("/proposals/{id}")
    }
  >
    <h1>"New proposal"</h1>
    <DetailsFields details={edit @draft} applicants={applicants_among(@everyone)}/>
    <div>
      <label>
        "Drawing sheets"
        <textarea
          class="sheet-index"
          name="sheets"
          required
          placeholder="A-101 Site plan Rev A"
        ></textarea>
      </label>
      <small class="muted">
        "Paste the drawing index, with a sheet's number and title on each line, and its revision mark if it has one."
      </small>
    </div>
    <FormButtons submit="Open proposal" on.cancel={router.push("/")}/>
  </form>
}

view EditProposalScreen(id: Text) at "/proposals/{id}/edit" in Shell {
  live file = await Server.case_file.get(id)
  live everyone = await Server.people.list()
  var draft = Draft.of(@file.details)

  <title>"Edit {@file.details.name}"</title>
  <form
    class="card page-form"
    edits={edit @draft}
    key={id}
    on.submit={
      await Server.planning.amend(id, form)
      router.push("/proposals/{id}")
    }
  >
    <h1>"Edit {@file.details.name}"</h1>
    <DetailsFields details={edit @draft} applicants={applicants_for(@file, @everyone)}/>
    <FormButtons submit="Save" on.cancel={router.push("/proposals/{id}")}/>
  </form>
}

data Applicant { key id: Text, label: Text }

// The address comes first, since it's been confirmed. Anyone can join under any name, even one that
// looks like someone else's address.
fn applicants_among(everyone: [Person]) -> List<Applicant> {
  everyone
    .filter(person => person.role is :applicant and not person.is_disabled)
    .map(person => Applicant { id: person.id, label: "{person.email} ({person.name})" })
    .sorted_by(applicant => applicant.label.lower_ascii())
}

// A proposal can keep its applicant even if they couldn't be chosen now.
fn applicants_for(file: CaseFile, everyone: [Person]) -> List<Applicant> {
  var applicants = applicants_among(everyone)
  id = file.details.applicant_id
  if not applicants.any(it => it.id == id) {
    applicants.push(Applicant { id, label: file.applicant })
  }

  applicants
}

view DetailsFields(edit details: Draft<Details>, applicants: List<Applicant>) {
  <div class="pair">
    <Field label="Name" value={edit @details.name} required/>
    <Field label="Site address" value={edit @details.address} required/>
  </div>
  <div><label>"Summary" <textarea value={edit @details.summary}></textarea></label></div>
  <div class="pair">
    <div>
      <label>
        "Applicant"
        <select value={edit @details.applicant_id} required>
          <option value="">"Choose…"</option>
          for applicant in applicants { <option value={applicant.id}>{applicant.label}</option> }
        </select>
      </label>
      <small class="muted">"Not listed? " <a href="/people">"Invite them first."</a></small>
    </div>
    <Field label="Hearing date" type="date" value={edit @details.hearing} required/>
  </div>
  <div class="pair">
    <Field
      label="Base floor area (sq ft)"
      inputmode="numeric"
      value={edit @details.floor_area}
      required
    />
    <div>
      <label>
        "Extra floor area sought"
        <select value={edit @details.bonus} required>
          <option value="">"Choose…"</option>
          for bonus in Bonus.all {
            <option value={bonus}>"{bonus.percent}% more, for {bonus.target} points"</option>
          }
        </select>
      </label>
    </div>
  </div>
}
