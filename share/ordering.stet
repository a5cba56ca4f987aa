// Lists of ids that people put in order. The page makes each change here too, so that it shows
// before the server has answered.

pub fn has_no_repeats(ids: [Text]) -> Bool {
  claim result == every i in 0..ids.size {
    every j in 0..i { ids[i] != ids[j] }
  }

  for i, id in ids {
    if ids[..i].has(id) { return false }
  }

  true
}

pub fn without(ids: [Text], id: Str) -> List<Text> { ids.filter(other => other != id) }

// Puts `id` just ahead of `before`, or last if that isn't there. It needn't be in the list yet.
pub fn placed(ids: [Text], id: Str, before: Text?) -> List<Text> {
  claim result.count(other => other == id) == 1
  claim without(result, id) == without(ids, id)

  var order = without(ids, id)
  order.insert(order.find_where(other => other == before) else order.size, id)
  order
}

pub type RankChange = add | remove | move_before(Text) | move_last

// A change may be made twice, or from a screen that's out of date. So adding doesn't move what's
// there, and moving doesn't bring back what has gone.
pub fn RankChange.applied_to(self, ids: [Text], id: Str) -> List<Text> {
  match self {
    :add if not ids.has(id) => placed(ids, id, none)
    :remove => without(ids, id)
    :move_before(next) if ids.has(id) and next != id => placed(ids, id, next)
    :move_last if ids.has(id) => placed(ids, id, none)
    else => ids
  }
}

expect RankChange.add.applied_to(["a", "b"], "a") == ["a", "b"]
expect RankChange.move_last.applied_to(["a", "b"], "a") == ["b", "a"]
expect RankChange.move_before("a").applied_to(["a"], "gone") == ["a"]
expect RankChange.move_before("a").applied_to(["a", "b"], "a") == ["a", "b"]
expect placed(["a", "b", "c"], "c", "a") == ["c", "a", "b"]
expect placed(["a", "b", "c"], "a", "c") == ["b", "a", "c"]
expect placed(["a", "b"], "a", none) == ["b", "a"]
expect placed(["a"], "new", "gone") == ["a", "new"]
