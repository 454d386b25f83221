// The officers' list of accounts. For anyone else the query is refused, and they get the error
// page.
import avatar { Avatar }
import fields
import icons { Icon }
import extra/data_table
import widgets/menus
import ../../src/account
import ../../src/people { DistrictChoice, Person }
import ../../src/roles { Role }
import ./invite_dialog { InviteDialog, role_title }
import ./shell { Shell }

data PersonRow { person: Person }
PersonRow is fields.Fields

view PeopleScreen() at "/people" in Shell {
  live everyone = await Server.people.list()
  live districts = await Server.people.districts()
  live is_admin = await Server.account.is_admin()
  var is_inviting = false

  live rows = @everyone.map(person => PersonRow { person })
  live columns = [
    data_table.column("person.name", "Name", also_shows: ["person.email"]),
    data_table.column("person.role", "Role"),
    data_table.column("district", "District", has_data: false),
    data_table.actions_column("Changes"),
  ]
  live table = data_table.table(@rows, row => row.person.id, @columns, default_sort: "person.name")

  <title>"People"</title>
  <header>
    <hgroup>
      <h1>"People"</h1>
      <p>"An engineer sees nothing until they have a district."</p>
    </hgroup>
    <div class="search"><data_table.Search table={@table}/></div>
    <button class="primary" on.click={@is_inviting = true}>
      <Icon name={icons.user_plus}/>"Invite someone"
    </button>
  </header>
  <data_table.Table table={@table} label="People">
    view cell(row, field) {
      match field {
        "person.name" => <Identity person={row.person}/>
        "person.role" => <RoleAndBadges person={row.person}/>
        "district" => if row.person.role is :engineer and not row.person.is_disabled {
          <DistrictSelect person={row.person} districts={@districts}/>
        }
        else => if row.person.may_change { <PersonMenu person={row.person} is_admin={@is_admin}/> }
      }
    }
  </data_table.Table>
  if @table.page_count > 1 { <data_table.Footer table={@table}/> }
  if @is_inviting {
    <InviteDialog districts={@districts} is_admin={@is_admin} on.close={@is_inviting = false}/>
  }
}

view Identity(person: Person) {
  <div class="identity">
    <Avatar name={person.name}/>
    <div>{person.name} <small class="muted">{person.email}</small></div>
  </div>
}

view RoleAndBadges(person: Person) {
  "{role_title(person.role)} "
  if person.is_invited { <span class="badge">"Invited"</span> }
  if person.is_disabled { <span class="badge danger">"Disabled"</span> }
}

view DistrictSelect(person: Person, districts: List<DistrictChoice>) {
  // The choice shows while it's being saved, and goes back if it's refused.
  live chosen: Text? = match Server.people.set_district.pending_for(person.id) {
    some(pending) => pending.district_id
    none => person.district_id
  }

  // A plain select would save each district that the arrow keys pass, and so open it to them.
  <menus.Select aria-label="District of {person.email}">
    view label() {
      "{districts.first_where(it => it.id == @chosen)?.name else "No district"}"
    }
    <menus.Option selected={@chosen is none} on.click={Server.people.set_district(person.id, none)}>
      "No district"
    </menus.Option>
    for district in districts {
      <menus.Option
        selected={@chosen == district.id}
        on.click={Server.people.set_district(person.id, district.id)}
      >
        {district.name}
      </menus.Option>
    }
  </menus.Select>
}

view PersonMenu(person: Person, is_admin: Bool) {
  <menus.Menu class="ghost icon small" aria-label="Change {person.email}">
    view label() { <Icon name={icons.ellipsis}/> }
    for role in Role.all.filter(it => is_admin and it != person.role) key role {
      <menus.MenuItem on.click={await Server.people.set_role(person.id, role)}>
        "Make {role.name}"
      </menus.MenuItem>
    }
    <menus.MenuItem on.click={await Server.people.set_disabled(person.id, not person.is_disabled)}>
      if person.is_disabled { "Enable" } else { "Disable" }
    </menus.MenuItem>
    if person.is_invited {
      <menus.MenuItem on.click={await Server.people.withdraw(person.id)}>
        "Withdraw invitation"
      </menus.MenuItem>
    }
  </menus.Menu>
}
