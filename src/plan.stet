// What the officers have set up for one year. Each year has a plan of its own, so an old order
// stays as it was when prices or districts change.
import calls
import time
import unicode
import server/saved_state { Tx }
import server/store
import ../share/transformers { Price, Rating, Stock }
import ./request { Stamp }

// These limits keep a plan quick to load, and its sums far from overflowing.
pub const max_sizes = 100
pub const max_districts = 200
pub const max_groups = 200
pub const max_groups_per_district = 20

pub type Name = Text
  where not it.is_blank() and it.char_count() <= 60, "Enter a name of up to 60 characters."

pub data TransformerSize { id: Text, rating: Rating, price: Price, stock: Stock }

// A district keeps its id from year to year. It's on its own if it has no `group_ids`.
pub data District {
  id: Text,
  name: Name,
  group_ids: List<Text> = [],
  regroupings: Int = 0,  // counts its moves, so that even one that has been undone is noticed
}

pub District is store.Row {
  version = 2
  fn upgrade(take old: DistrictV1) -> District {
    claim every id: Text { result.group_ids.has(id) == (id == old.group_id) }

    District {
      id: old.id,
      name: old.name,
      group_ids: if old.group_id is some(id) { [id] } else { [] },
    }
  }
}

// How a district was saved while it could only be in one group.
data DistrictV1 { id: Text, name: Name, group_id: Text? = none }
pub DistrictV1 is store.Row

pub data Group { id: Text, name: Name }

pub data Plan {
  due: time.Date,
  sizes: List<TransformerSize> = [],
  districts: List<District> = [],
  groups: List<Group> = [],
  sign_off: Stamp? = none,  // who made the order final
}

pub fn Plan.size_position(self, id: Str) -> Size {
  @sizes.find_where(size => size.id == id) else fail calls.not_found("That size has been removed.")
}

pub fn Plan.has_district(self, id: Str) -> Bool { @districts.any(district => district.id == id) }

pub fn Plan.district_position(self, id: Str) -> Size {
  @districts.find_where(district => district.id == id)
    else fail calls.not_found("That district isn't in this year's plan.")
}

pub fn Plan.district_name(self, id: Str) -> Text { @districts[@district_position(id)].name }

pub fn Plan.group_position(self, id: Str) -> Size {
  @groups.find_where(group => group.id == id)
    else fail calls.not_found("That group has been removed.")
}

// An id for a new size, district or group. The store never repeats one, but a proof can't know
// that.
pub fn Plan.new_id(self, edit tx: Tx) -> Text {
  id = tx.new_id()
  if @sizes.any(size => size.id == id)
      or @has_district(id)
      or @groups.any(group => group.id == id) {
    panic("a new id is never in use")
  }

  id
}

// Returns the name without the spaces around it, and refuses one that's among those `taken`.
pub fn unused_name(typed: Name, taken: [Text]) -> Name {
  name = Name.of(Text(unicode.trim(typed))) else fail calls.invalid("Enter a name.", field: "name")
  if taken.any(other => unicode.name_key(other) == unicode.name_key(name)) {
    fail calls.invalid("The name {name} is already in use.", field: "name")
  }

  name
}
