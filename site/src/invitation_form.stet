// Invites someone by email. A planner can invite only applicants.
import widgets/toasts
import ../../share/schedule { Department }
import ../../src/people
import ../../src/roles { Role }
import ./departments { job_title }
import ./form_parts { Field, FormButtons, FormDialog }

pub view InvitationForm(is_admin: Bool, on.close) {
  var role = Role.applicant

  <FormDialog aria-label="Invitation" on.close={on.close()}>
    <form
      on.submit={
        await Server.people.invite(form)
        toasts.show("The invitation is on its way.", kind: :success)
        await on.close()
      }
    >
      <h2>"Invite someone"</h2>
      <Field label="Their name" name="name" required autocomplete="off"/>
      <Field label="Their email" name="email" type="email" required autocomplete="off"/>
      <label>
        "Their role"
        <select name="role" value={edit @role}>
          for choice in Role.all if is_admin or choice is :applicant {
            <option value={choice}>{job_title(choice, none)}</option>
          }
        </select>
      </label>
      if @role is :reviewer {
        <label>
          "Their department"
          <select name="department">
            for department in Department.all {
              <option value={department}>{department.title}</option>
            }
          </select>
        </label>
      } else if @role is :admin {
        <p class="muted">"An admin can demote or disable any other admin, including you."</p>
      }
      <FormButtons submit="Invite" on.cancel={on.close()}/>
    </form>
  </FormDialog>
}
