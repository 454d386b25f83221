// The districts in a year's plan, and who works in each.
import calls
import fields
import icons
import extra/data_table
import ../../src/districts { ListedDistrict }
import ../../src/years
import ./layout { Blank }
import ./name_forms { NewNameForm, RenameDialog }
import ./row_buttons { confirm_removal, RowButtons }
import ./shell { YearShell }
import ./tables { one_page }

data DistrictRow { district: ListedDistrict }
DistrictRow is fields.Fields

view DistrictsScreen(year: Int) at "/years/{year}/districts" in YearShell {
  live listed = await Server.districts.list(year)
  live is_open = await Server.years.is_open(year)

  <title>"Districts"</title>
  <header>
    <hgroup>
      <h1>"Districts"</h1>
      <p>
        "Each hands in one request for {year}. Give them engineers under "
        <a href="/people">"People"</a> "."
      </p>
    </hgroup>
    if @is_open {
      <NewNameForm
        label="New district"
        button="Add district"
        on.add={_ = await Server.districts.add(year, value)}
      />
    }
  </header>
  if @listed.is_empty() {
    <Blank icon={icons.map_pin} title="No districts yet">
      <p>"Add each district that asks for transformers."</p>
    </Blank>
  } else {
    <DistrictTable year={year} listed={@listed} is_open={@is_open}/>
  }
}

view DistrictTable(year: Int, listed: List<ListedDistrict>, is_open: Bool) {
  live rows = listed.map(district => DistrictRow { district })
  live columns = [
    data_table.column("district.name", "District"),
    data_table.column("engineers", "Engineers", cell_class: "wrap", has_data: false),
    data_table.actions_column("Changes", width: 104),
  ]
  live page = one_page(@rows, row => row.district.id, @columns)

  <data_table.Table table={@page.table} label="Districts">
    view cell(row, field) {
      match field {
        "engineers" if row.district.engineers.is_empty() => <span class="status warning">
          "No engineer yet"
        </span>
        "engineers" => "{row.district.engineers.join(", ")}"
        "actions" => <DistrictButtons year={year} district={row.district} is_open={is_open}/>
        else => "{row.district.name}"
      }
    }
  </data_table.Table>
}

view DistrictButtons(year: Int, district: ListedDistrict, is_open: Bool) {
  live decision = calls.deciding_on(district)
  var is_renaming = false

  if is_open {
    <RowButtons
      name={district.name}
      verb="Rename"
      on.change={@is_renaming = true}
      on.remove={
        warning = "Its draft will be deleted, and its engineers will have no district."
        if await confirm_removal(district.name, warning) {
          await Server.districts.remove(year, @decision.seen)
        }
      }
    />
  }
  if @is_renaming {
    <RenameDialog
      id={district.id}
      name={district.name}
      on.save={_ = await Server.districts.rename(year, district.id, value)}
      on.close={@is_renaming = false}
    />
  }
}
