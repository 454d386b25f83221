// The order as a spreadsheet, or on paper.
import browser
import csv
import icons { Icon }
import widgets/menus
import ../../src/order_sheet { Order }

// The file's name says whether it's final, since nothing in a spreadsheet would.
pub view ExportMenu(order: Order, file_name: Text) {
  <menus.Menu>
    view label() { <Icon name={icons.download}/>"Export" }
    <menus.MenuItem on.click={Files.download(File([spreadsheet(order)], file_name))}>
      "Download as CSV"
    </menus.MenuItem>
    <menus.MenuItem on.click={Window.print()}>"Print"</menus.MenuItem>
  </menus.Menu>
}

fn spreadsheet(order: Order) -> Text {
  var sheet = csv.Writer.for_people(',')
  sheet.write_row([
    "Size", "Planned", "Reserve", "Stock", "Order", "Price", "Cost", "Units if separate", "Saved",
  ])
  for line in order.lines {
    units = line.units
    sheet.write_row([
      line.name,
      "{units.planned}",
      "{units.reserve}",
      "{line.stock}",
      "{units.order}",
      "{line.price}",
      "{line.cost}",
      "{units.separate}",
      "{line.savings}",
    ])
  }

  "\u{feff}{sheet.take_text()}"  // Excel needs this mark to read it as UTF-8.
}
