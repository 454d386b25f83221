// The arithmetic of pooling spares, for one size of transformer.
import ../share/transformers { Stock }
import ./removal { largest }
import ./request { Count }

// What one district asks for. It's on its own if it has no `group_ids`.
pub data Ask { group_ids: [Text], planned: Count, spares: Count }

// A storm group, and whether its storm hits each ask in turn. That's the same for every size, so
// it's only looked up once.
pub data Track { group_id: Text, hits: List<Bool> }

pub fn spares_in(track: Track, asks: [Ask]) -> Int {
  claim result == storm_needs(track, asks)

  var spares = 0
  for at, ask in asks {
    if track.hits[at] { spares += ask.spares }
  }

  spares
}

pub data Pooled {
  planned: Int,
  spares: Int,   // every district's, added up
  reserve: Int,  // the neediest group's spares
  order: Int,
  separate: Int,  // the order if every district had spares of its own
}

pub fn pool(asks: [Ask], tracks: [Track], stock: Stock) -> Pooled {
  // The order is all planned installations plus the largest group's spares, less stock, and never
  // below zero.
  claim result.planned == asks.sum(ask => Int(ask.planned))
  claim every track in tracks { storm_needs(track, asks) <= result.reserve }
  claim every ask in asks { ask.group_ids.size > 0 or ask.spares <= result.reserve }
  claim result.reserve == 0
    or (any track in tracks { storm_needs(track, asks) == result.reserve })
    or (any ask in asks { ask.group_ids.size == 0 and ask.spares == result.reserve })

  claim result.order == max(0, result.planned + result.reserve - stock)

  // Buying separately takes every district's spares, and uses the same stock.
  claim result.spares == asks.sum(ask => Int(ask.spares))
  claim result.separate == max(0, result.planned + result.spares - stock)

  // Wherever a storm hits, there's enough for it and for all the planned work. And pooling never
  // buys more than going without it would.
  spec left_for_storms = stock + result.order - asks.sum(ask => Int(ask.planned))
  claim every track in tracks { left_for_storms >= storm_needs(track, asks) }
  claim every ask in asks { ask.group_ids.size > 0 or left_for_storms >= ask.spares }
  claim 0 <= result.order <= result.separate

  planned = asks.sum(ask => Int(ask.planned))
  spares = asks.sum(ask => Int(ask.spares))
  neediest_group = tracks.map(track => spares_in(track, asks)).max() else 0
  neediest_alone =
    asks.map(ask => if ask.group_ids.is_empty() { Int(ask.spares) } else { 0 }).max() else 0
  reserve = max(neediest_group, neediest_alone)
  Pooled {
    planned,
    spares,
    reserve,
    order: max(0, planned + reserve - stock),
    separate: max(0, planned + spares - stock),
  }
}

// For each group, how many fewer would be ordered if it alone were removed.
pub fn added_units(asks: [Ask], tracks: [Track], stock: Stock) -> List<Int> {
  spec short = asks.sum(ask => Int(ask.planned)) - stock
  claim result.size == tracks.size and every i, track in tracks {
    result[i]
      == max(0, short + reserve_needed(none, asks, tracks))
        - max(0, short + reserve_needed(track.group_id, asks, tracks))
  }

  units = pool(asks, tracks, stock)
  needs = tracks.map(track => (track.group_id[..], spares_in(track, asks)))
  prove units.reserve == reserve_needed(none, asks, tracks)
  prove every track in tracks {
    reserve_without(track.group_id, needs, asks) == reserve_needed(track.group_id, asks, tracks)
  }

  tracks.map(track => {
    units.order - max(0, units.planned + reserve_without(track.group_id, needs, asks) - stock)
  })
}

// `needs` has each group's id and spares. A district whose only group is removed is on its own.
fn reserve_without(removed: Str, needs: [(Str, Int)], asks: [Ask]) -> Int {
  groups = needs.map(((id, spares)) => if id == removed { 0 } else { spares })
  alone = asks.map(ask => if ask.group_ids.all(id => id == removed) { Int(ask.spares) } else { 0 })
  max(groups.max() else 0, alone.max() else 0)
}

// The spares that are needed when a storm hits a group. This is for the claims.
pub spec fn storm_needs(track: Track, asks: [Ask]) -> Int {
  range_list(0, asks.size)
    .sum(at => if track.hits.get(at) == true { Int(asks[at].spares) } else { 0 })
}

// The reserve if a group, or else none, is left out. This is for the claims too.
pub spec fn reserve_needed(removed: Text?, asks: [Ask], tracks: [Track]) -> Int {
  storms = tracks.map(track => if track.group_id == removed { 0 } else { storm_needs(track, asks) })
  alone = asks.map(ask => if ask.group_ids.all(id => id == removed) { Int(ask.spares) } else { 0 })
  max(largest(storms), largest(alone))
}
