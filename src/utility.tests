// A small utility that most scenes start from.
import calls { Edit }
import server/scenarios { TestClient }
import ./districts { add_district }
import ./people { invited }
import ./request { Line, Needs }
import ./sizes { add_size }
import ./years { started }
import ./worksheet

pub type Engineer { pub client: TestClient, pub user_id: Text, pub district_id: Text }

pub type Utility { pub officer: TestClient, pub ann: Engineer, pub bo: Engineer }

// It buys two sizes. The 25 kVA costs $2,000 and has 3 in stock, and the 50 kVA costs $3,500 and
// has 20. Ann works in Coast, and Bo in Hills.
pub fn small_utility() -> Utility {
  officer = started()
  _ = (add_size(officer, 25, 2000, stock: 3), add_size(officer, 50, 3500, stock: 20))
  ann = engineer("ann", add_district(officer, "Coast"))
  bo = engineer("bo", add_district(officer, "Hills"))
  Utility { officer, ann, bo }
}

pub fn engineer(name: Str, district_id: Str) -> Engineer {
  (client, user_id) = invited(name, district_id: district_id)
  Engineer { client, user_id, district_id }
}

// Adds a district to 2028, and returns its engineer, who has its name and has handed in `counts`.
pub fn district_with_request(officer: TestClient, name: Text, counts: [(Int, Int)]) -> Engineer {
  author = engineer(name.lower_ascii(), add_district(officer, name))
  author.hand_in(counts)
  author
}

pub fn Engineer.draft(self, year: Int = 2028) -> Needs {
  (@client.send(Server.worksheet.open(year)) else panic("they have a district")).needs
}

// The change that their form would send, given the planned units and the spares of each size.
pub fn Engineer.fill_in(
  self,
  counts: [(Int, Int)],
  note: Str = "",
  year: Int = 2028,
) -> Edit<Needs> {
  draft = @draft(year)
  lines = List.filled_by(counts.size, i => {
    Line { size_id: draft.lines[i].size_id, planned: counts[i].0, spares: counts[i].1 }
  })

  Edit.of(draft, Needs { lines, note })
}

pub fn Engineer.save(self, change: Edit<Needs>) {
  _ = @client.send(Server.worksheet.save(2028, @district_id, change))
}

pub fn Engineer.hand_in(self, counts: [(Int, Int)], note: Str = "", year: Int = 2028) {
  _ = @client.send(Server.worksheet.hand_in(year, @district_id, @fill_in(counts, note, year)))
}
