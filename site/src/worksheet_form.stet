// The form in which a district's engineers enter what it needs.
import browser
import calls { Edit }
import drafts
import editing { Draft }
import fields
import extra/data_table
import widgets/dialog
import widgets/relative_time { RelativeTime }
import widgets/toasts
import ../../src/request { Count, Counts, Needs }
import ../../src/worksheet { Worksheet }
import ./request_labels { SizeName }
import ./tables { one_page }

type Intent = save | hand_in

fn confirm_hand_in() -> Bool {
  await dialog.confirm(
    "Hand in this request?",
    detail: "You'll then see what the other districts have asked for. You can't change yours afterward, unless procurement returns it.",
    accept: "Hand it in",
    decline: "Keep editing",
  )
}

pub view WorksheetForm(year: Int, sheet: Worksheet) {
  var draft = Draft.of(sheet.needs)

  // A draft keeps a row that has been typed in, even once its size is gone and it can't be seen.
  live removed_ids = @draft.lines
    .map(line => Text(line.size_id.text()))
    .filter(id => not sheet.sizes.any(size => size.id == id))

  task drop_removed_sizes {
    restart on @removed_ids

    // The draft first drops an untouched row by itself, which doesn't count as an edit.
    await next_draw()
    for id in copy @removed_ids { @draft.lines.retain(line => line.size_id.text() != id) }
  }

  // `intent` comes from the button that was pressed.
  fn send(change: Edit<Needs>, intent: Intent) {
    if intent is :save {
      _ = await Server.worksheet.save(year, sheet.district_id, change)
      toasts.show("Your draft is saved.", kind: :success)
    } else if await confirm_hand_in() {
      _ = await Server.worksheet.hand_in(year, sheet.district_id, change)
    }
  }

  <form class="with-aside" edits={edit @draft} key={sheet.district_id} on.submit={await send(form)}>
    <CountTable sheet={sheet} needs={edit @draft}/>
    <div class="card stack">
      <dl class="totals">
        <div>
          <dt class="key planned">"Planned installations"</dt>
          <dd>{@draft.lines.sum(line => Int(line.planned.value() else 0)).with_commas()}</dd>
          <small>
            "Firm needs, such as new services and replacements. All of them are covered."
          </small>
        </div>
        <div>
          <dt class="key spares">"Storm spares"</dt>
          <dd>{@draft.lines.sum(line => Int(line.spares.value() else 0)).with_commas()}</dd>
          <small>
            "What you'd need after one bad storm. These go in a reserve that districts share."
          </small>
        </div>
      </dl>
      <label>
        "Note"
        <textarea
          rows="3"
          value={edit @draft.note}
          placeholder="What's behind these figures?"
        ></textarea>
      </label>
      <drafts.Autosave name="request {year} {sheet.district_id}"/>
      <div class="row">
        // Enter presses the first button, so that's the one that can be undone.
        <button name="intent" value="save">"Save draft"</button>
        <button name="intent" value="hand_in" class="primary end">"Hand in"</button>
      </div>
      if sheet.saved is some(saved) {
        <small class="muted">
          "Saved by {saved.name} " <RelativeTime at={saved.at} is_past={true}/>
        </small>
      }
    </div>
  </form>
}

data CountRow { size_id: Text, name: Text, last_year: Counts? }
CountRow is fields.Fields

view CountTable(sheet: Worksheet, edit needs: Draft<Needs>) {
  live rows = sheet.sizes.map(size => CountRow {
    size_id: size.id,
    name: size.name,
    last_year: size.last_year,
  })

  live columns = [
    data_table.column("name", "Size", sortable: false),
    data_table.column("planned", "Planned", numeric: true, has_data: false),
    data_table.column("spares", "Spares", numeric: true, has_data: false),
  ]
  live page = one_page(@rows, row => row.size_id, @columns)

  <data_table.Table table={@page.table} label="Transformers needed" cards={false}>
    view cell(row, field) {
      // The draft takes in a new size just after the table does.
      at = @needs.lines.find_where(line => line.size_id.text() == row.size_id) else return
      match field {
        "planned" => <CountField label="Planned {row.name}" count={edit @needs.lines[at].planned}/>
        "spares" => <CountField label="Spares {row.name}" count={edit @needs.lines[at].spares}/>
        else => <SizeName name={row.name} last_year={row.last_year}/>
      }
    }
  </data_table.Table>
}

view CountField(label: Str, edit count: Draft<Count>) {
  <div class="count-field">
    <input
      aria-label={label}
      inputmode="numeric"
      autocomplete="off"
      value={edit @count}
      required
      on.focus={select_all(event.handle)}
    />
  </div>
}

// Typing then replaces the figure. Otherwise a click before a 0 would turn a typed 4 into 40.
fn select_all(focus: EventHandle) {
  if browser.event_of(focus)?.target?.as<HTMLInputElement>() is some(input) { input.select() }
}
