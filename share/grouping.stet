// How a district's storm groups change. The page shows a change by this while it's being saved.

// A district's groups once it has left `from` and joined `to`. Either may be none.
pub fn regrouped(group_ids: [Text], from: Text?, to: Text?) -> List<Text> {
  claim every id: Text {
    result.has(id) == (id == to or (group_ids.has(id) and id != from))
  }

  claim if group_ids.all_distinct(id => id) { result.all_distinct(id => id) }
  claim if to is none { result.size <= group_ids.size }

  var kept = group_ids.filter(id => id != from or id == to)
  if to is some(id) and not kept.has(id) { kept.push(id) }
  kept
}
