// The order, size by size, laid out as the sum that gives it.
import fields
import extra/data_table
import ../../share/transformers { Usd }
import ../../src/order_sheet { Order, OrderLine }
import ./figures { dollars }
import ./tables { one_page }

// Only a total has no stock or reserve. Those don't add up across sizes, since one size's surplus
// can't stand in for another.
data OrderRow {
  id: Text,
  name: Text,
  planned: Int?,
  reserve: Int?,
  stock: Int?,
  order: Int,
  surplus: Int = 0,  // the stock that nobody needs
  cost: Usd,
  separate: Int,
  savings: Usd,
}

OrderRow is fields.Fields

fn size_row(line: OrderLine) -> OrderRow {
  OrderRow {
    id: line.size_id,
    name: line.name,
    planned: line.units.planned,
    reserve: line.units.reserve,
    stock: line.stock,
    order: line.units.order,
    surplus: max(0, line.stock - line.units.planned - line.units.reserve),
    cost: line.cost,
    separate: line.units.separate,
    savings: line.savings,
  }
}

fn total_row(order: Order) -> OrderRow {
  OrderRow {
    id: "total",
    name: "Total",
    planned: none,
    reserve: none,
    stock: none,
    order: order.units,
    cost: order.cost,
    separate: order.separate_units,
    savings: order.savings,
  }
}

pub view OrderTable(order: Order) {
  live rows = order.lines.map(size_row) + [total_row(order)]
  live columns = [
    data_table.column("name", "Size", sortable: false),
    data_table.column("planned", "Planned", sortable: false),
    data_table.column("reserve", "+ Reserve", sortable: false),
    data_table.column("stock", "− Stock", sortable: false),
    data_table.column("order", "= Order", sortable: false, cell_class: "to-order"),
    data_table.column("cost", "Cost", sortable: false),
    data_table.column("separate", "Units if separate", sortable: false),
    data_table.column("savings", "Saved", sortable: false),
  ]
  live page = one_page(@rows, row => row.id, @columns)

  <data_table.Table table={@page.table} label="Order by size">
    view cell(row, field) {
      match field {
        "name" => <span class.total={row.id == "total"}>{row.name}</span>
        "order" if row.surplus > 0 => {
          <small class="muted">"{row.surplus.with_commas()} left over"</small> " 0"
        }
        "cost" => "{dollars(row.cost, order)}"
        "savings" => <span class={if row.savings > 0 { "success" } else { "muted" }}>
          {dollars(row.savings, order)}
        </span>
        else => "{@page.table.cell_text(row, field)}"
      }
    }
  </data_table.Table>
}
