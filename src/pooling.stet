// The arithmetic of pooling spares, for one size of transformer.
import ../share/transformers { Stock }
import ./pooling_spec { reserve_needed, storm_needs }
import ./request { Count }

// What one district asks for. It's on its own if it has no `group_ids`.
pub data Ask { group_ids: [Text], planned: Count, spares: Count }

// A storm group, and whether its storm hits each ask in turn. That's the same for every size, so
// it's only looked up once.
pub data Track { group_id: Text, hits: List<Bool> }

// The spares that are needed when a storm hits a group.
pub data GroupNeed { group_id: Str, spares: Int }

// What's asked for of one size, by each district and by each group.
pub type Demand { pub readonly asks: List<Ask>, pub readonly groups: List<GroupNeed> }
  claim every group in @groups { 0 <= group.spares <= @asks.sum(ask => Int(ask.spares)) }

pub fn Demand.new(take asks: List<Ask>, tracks: [Track]) -> Demand {
  claim result.asks == old asks
  claim result.groups.size == tracks.size and every i, track in tracks {
    result.groups[i].group_id == track.group_id
      and result.groups[i].spares == storm_needs(track, result.asks)
  }

  groups =
    tracks.map(track => GroupNeed { group_id: track.group_id, spares: spares_in(track, asks) })
  Demand { asks, groups }
}

fn spares_in(track: Track, asks: [Ask]) -> Int {
  claim result == storm_needs(track, asks)

  var spares = 0
  for at, ask in asks {
    if track.hits[at] { spares += ask.spares }
  }

  spares
}

pub data Pooled {
  planned: Int,
  spares: Int,   // every district's, added up
  reserve: Int,  // the neediest group's spares
  order: Int,
  separate: Int,  // the order if every district had spares of its own
}

pub fn Demand.pool(self, stock: Stock) -> Pooled {
  // The order is all planned installations plus the largest group's spares, less stock, and never
  // below zero.
  claim result.planned == @asks.sum(ask => Int(ask.planned))
  claim every group in @groups { group.spares <= result.reserve }
  claim every ask in @asks { ask.group_ids.size > 0 or ask.spares <= result.reserve }
  claim result.reserve == 0
    or (any group in @groups { group.spares == result.reserve })
    or (any ask in @asks { ask.group_ids.size == 0 and ask.spares == result.reserve })

  claim result.order == max(0, result.planned + result.reserve - stock)

  // Buying separately takes every district's spares, and uses the same stock.
  claim result.spares == @asks.sum(ask => Int(ask.spares))
  claim result.separate == max(0, result.planned + result.spares - stock)

  // Wherever a storm hits, there's enough for it and for all the planned work. And pooling never
  // buys more than going without it would.
  spec left_for_storms = stock + result.order - @asks.sum(ask => Int(ask.planned))
  claim every group in @groups { left_for_storms >= group.spares }
  claim every ask in @asks { ask.group_ids.size > 0 or left_for_storms >= ask.spares }
  claim 0 <= result.order <= result.separate

  planned = @asks.sum(ask => Int(ask.planned))
  spares = @asks.sum(ask => Int(ask.spares))
  neediest_group = @groups.map(group => group.spares).max() else 0
  neediest_alone =
    @asks.map(ask => if ask.group_ids.is_empty() { Int(ask.spares) } else { 0 }).max() else 0
  reserve = max(neediest_group, neediest_alone)
  Pooled {
    planned,
    spares,
    reserve,
    order: max(0, planned + reserve - stock),
    separate: max(0, planned + spares - stock),
  }
}

// For each group, how many fewer would be ordered if it alone were removed.
pub fn Demand.units_saved_by_removal(self, stock: Stock) -> List<Int> {
  spec short = @asks.sum(ask => Int(ask.planned)) - stock
  claim result.size == @groups.size and every i, group in @groups {
    result[i]
      == max(0, short + reserve_needed(none, self))
        - max(0, short + reserve_needed(group.group_id, self))
  }

  units = @pool(stock)
  prove units.reserve == reserve_needed(none, self)
  prove every group in @groups {
    @reserve_after_removal(group.group_id) == reserve_needed(group.group_id, self)
  }

  @groups.map(group => {
    units.order - max(0, units.planned + @reserve_after_removal(group.group_id) - stock)
  })
}

// A district whose only group is removed is on its own.
fn Demand.reserve_after_removal(self, removed: Str) -> Int {
  groups = @groups.map(group => if group.group_id == removed { 0 } else { group.spares })
  alone = @asks.map(ask => if ask.group_ids.all(id => id == removed) { Int(ask.spares) } else { 0 })
  max(groups.max() else 0, alone.max() else 0)
}
