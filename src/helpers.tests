// What any test may need. A helper that uses one feature, such as `add_size`, is in that feature's
// tests.
import test_tabs { BrowserTab, css }
import time

pub fn day(text: Str) -> time.Date { time.Date.parse(text) else panic("that's a date") }

// Returns the screen's table as a line for each row, without the cells that are empty.
pub fn table_rows(tab: BrowserTab) -> List<Text> {
  List.filled_by(tab.count(css("tbody tr")), row => {
    cells = tab.texts(css("tbody tr:nth-of-type({row + 1}) > *"))
    cells.filter(cell => not cell.is_empty()).join(" | ")
  })
}
