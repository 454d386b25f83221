// Inviting someone by email, with their role and district.
import widgets/toasts
import ../../src/people { DistrictChoice }
import ../../src/roles { Role }
import ./layout { Field, FormButtons, FormDialog }

pub table role_title(role: Role) -> Str {
  :engineer => "District engineer"
  :officer  => "Procurement officer"
  :admin    => "Admin"
}

pub view InviteDialog(districts: List<DistrictChoice>, is_admin: Bool, on.close) {
  var chosen_role = Role.engineer

  <FormDialog title="Invite someone" on.close={on.close()}>
    <form
      on.submit={
        await Server.people.invite(form)
        toasts.show("The invitation is on its way.", kind: :success)
        on.close()
      }
    >
      <Field label="Their name" name="name" required autocomplete="off" autofocus/>
      <Field label="Their email" name="email" type="email" required autocomplete="off"/>
      <label>
        "Their role"
        <select name="role" value={edit @chosen_role}>
          for role in Role.all.filter(it => is_admin or it is :engineer) key role {
            <option value={role}>{role_title(role)}</option>
          }
        </select>
      </label>
      match @chosen_role {
        :engineer => <label>
          "Their district"
          <select name="district_id">
            <option value="">"No district"</option>
            for district in districts { <option value={district.id}>{district.name}</option> }
          </select>
        </label>
        :officer => <p class="muted">"An officer sees every request that has been handed in."</p>
        :admin => <p class="muted">
          "An admin can demote or disable any other admin, including you."
        </p>
      }
      <FormButtons label="Invite" on.cancel={on.close()}/>
    </form>
  </FormDialog>
}
