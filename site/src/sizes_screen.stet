// The sizes that districts can ask for, with their prices and the stock on hand.
import calls
import editing { Draft }
import fields
import icons { Icon }
import locale
import extra/data_table
import ../../share/transformers { Mounting, Usd }
import ../../src/sizes { ListedSize }
import ../../src/years
import ./layout { Blank, Field, FormButtons, FormDialog }
import ./row_buttons { confirm_removal, RowButtons }
import ./shell { YearShell }
import ./tables { one_page }

data SizeRow { size: ListedSize, stock_value: Usd }
SizeRow is fields.Fields

view SizesScreen(year: Int) at "/years/{year}/sizes" in YearShell {
  live listed = await Server.sizes.list(year)
  live is_open = await Server.years.is_open(year)
  var is_adding = false

  <title>"Sizes and stock"</title>
  <header>
    <hgroup>
      <h1>"Sizes and stock"</h1>
      <p>"What districts can ask for in {year}. Stock on hand comes off the order."</p>
    </hgroup>
    if @is_open {
      <button class="primary" on.click={@is_adding = true}>
        <Icon name={icons.plus}/>"Add a size"
      </button>
    }
  </header>
  if @listed.is_empty() {
    <Blank icon={icons.warehouse} title="No sizes yet">
      <p>"Add each transformer size that you buy, so that engineers can ask for it."</p>
    </Blank>
  } else {
    <SizeTable year={year} listed={@listed} is_open={@is_open}/>
  }
  if @is_adding {
    <NewSizeDialog year={year} on.close={@is_adding = false}/>
  }
}

view SizeTable(year: Int, listed: List<ListedSize>, is_open: Bool) {
  live rows =
    listed.map(size => SizeRow { size, stock_value: size.supply.price * size.supply.stock })
  live columns = [
    data_table.column("size.name", "Size", sortable: false),
    data_table.column("size.supply.price", "Price each"),
    data_table.column("size.supply.stock", "On hand"),
    data_table.column("stock_value", "Stock value"),
    data_table.actions_column("Changes", width: 104),
  ]
  live page = one_page(@rows, row => row.size.id, @columns)

  <data_table.Table table={@page.table} label="Sizes">
    view cell(row, field) {
      match field {
        "size.supply.price" => "{locale.money(row.size.supply.price, "USD")}"
        "stock_value" => "{locale.money(row.stock_value, "USD")}"
        "actions" => <SizeButtons year={year} size={row.size} is_open={is_open}/>
        else => "{@page.table.cell_text(row, field)}"
      }
    }
  </data_table.Table>
}

view SizeButtons(year: Int, size: ListedSize, is_open: Bool) {
  live decision = calls.deciding_on(size)
  var is_editing = false

  if is_open {
    <RowButtons
      name={size.name}
      verb="Edit"
      on.change={@is_editing = true}
      on.remove={
        warning = "It will be taken out of every district's draft for {year}."
        if await confirm_removal(size.name, warning) {
          await Server.sizes.remove(year, @decision.seen)
        }
      }
    />
  }
  if @is_editing {
    <SupplyDialog year={year} size={size} on.close={@is_editing = false}/>
  }
}

view NewSizeDialog(year: Int, on.close) {
  <FormDialog title="Add a size" on.close={on.close()}>
    <form
      on.submit={
        _ = await Server.sizes.add(year, form)
        on.close()
      }
    >
      <Field label="Rating in kVA" name="kva" inputmode="decimal" required autofocus/>
      <label>
        "Mounting"
        <select name="mounting">
          for mounting in Mounting.all { <option value={mounting.name}>{mounting.label}</option> }
        </select>
      </label>
      <Field label="Price each, in dollars" name="price" inputmode="decimal" required/>
      <Field label="Stock on hand" name="stock" inputmode="numeric" value="0" required/>
      <FormButtons label="Add" on.cancel={on.close()}/>
    </form>
  </FormDialog>
}

view SupplyDialog(year: Int, size: ListedSize, on.close) {
  var draft = Draft.of(size.supply)

  <FormDialog title={size.name} on.close={on.close()}>
    <form
      edits={edit @draft}
      key={size.id}
      on.submit={
        await Server.sizes.update(year, size.id, form)
        on.close()
      }
    >
      <Field label="Price each, in dollars" inputmode="decimal" value={edit @draft.price} required/>
      <Field
        label="Stock on hand"
        inputmode="numeric"
        value={edit @draft.stock}
        required
        autofocus
      />
      <FormButtons label="Save" on.cancel={on.close()}/>
    </form>
  </FormDialog>
}
