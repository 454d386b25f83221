// The form in which a district's engineers enter what it needs.
import drafts
import editing { Draft }
import fields
import extra/data_table
import widgets/relative_time { RelativeTime }
import widgets/toasts
import ../../src/request { Count, Needs }
import ../../src/worksheet { Worksheet }

pub view WorksheetForm(year: Int, sheet: Worksheet) {
  var draft = Draft.of(sheet.needs)

  <form
    class="worksheet"
    edits={edit @draft}
    key={sheet.district_id}
    on.submit={
      await Server.worksheet.save(year, sheet.district_id, form)
      toasts.show("Your draft is saved.", kind: :success)
    }
  >
    <CountTable sheet={sheet} needs={edit @draft}/>
    <div class="card stack">
      <dl class="totals">
        <div>
          <dt class="key planned">"Planned installations"</dt>
          <dd>{@draft.lines.sum(line => Int(line.planned.value() else 0)).with_commas()}</dd>
          <small>
            "Firm needs, such as new services and replacements. All of them are covered."
          </small>
        </div>
        <div>
          <dt class="key spares">"Storm spares"</dt>
          <dd>{@draft.lines.sum(line => Int(line.spares.value() else 0)).with_commas()}</dd>
          <small>
            "What you'd need after one bad storm. These go in a reserve that districts share."
          </small>
        </div>
      </dl>
      <label>
        "Note"
        <textarea
          rows="3"
          value={edit @draft.note}
          placeholder="What's behind these figures?"
        ></textarea>
      </label>
      <drafts.Autosave name="request {year} {sheet.district_id}"/>
      <footer><button class="primary">"Save draft"</button></footer>
      if sheet.saved is some(saved) {
        <small class="muted">
          "Saved by {saved.name} " <RelativeTime at={saved.at} is_past={true}/>
        </small>
      }
    </div>
  </form>
}

data CountRow { size_id: Text, name: Text }
CountRow is fields.Fields

view CountTable(sheet: Worksheet, edit needs: Draft<Needs>) {
  live rows = sheet.sizes.map(size => CountRow { size_id: size.id, name: size.name })
  live columns = [
    data_table.column("name", "Size", sortable: false),
    data_table.column("planned", "Planned", numeric: true, has_data: false),
    data_table.column("spares", "Spares", numeric: true, has_data: false),
  ]
  live table = data_table.table(@rows, row => row.size_id, @columns, is_paged: false)

  <data_table.Table table={@table} label="Transformers needed" cards={false}>
    view cell(row, field) {
      // The draft takes in a new size just after the table does.
      at = @needs.lines.find_where(line => line.size_id.text() == row.size_id) else return
      match field {
        "planned" => <CountField label="Planned {row.name}" count={edit @needs.lines[at].planned}/>
        "spares" => <CountField label="Spares {row.name}" count={edit @needs.lines[at].spares}/>
        else => "{row.name}"
      }
    }
  </data_table.Table>
}

view CountField(label: Str, edit count: Draft<Count>) {
  <div class="count-field">
    <input aria-label={label} inputmode="numeric" autocomplete="off" value={edit @count} required/>
  </div>
}
