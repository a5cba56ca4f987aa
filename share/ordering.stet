// Lists of ids that people put in order. The page makes each change here too, so that it shows
// before the server has answered.

pub fn has_no_repeats(ids: [Text]) -> Bool {
  claim result == every i in 0..ids.size {
    every j in 0..i { ids[i] != ids[j] }
  }

  for i, id in ids {
    if ids[..i].has(id) { return false }
  }

  true
}

pub fn without(ids: [Text], id: Str) -> List<Text> {
  claim every other: Text { result.has(other) == (ids.has(other) and other != id) }
  claim if has_no_repeats(ids) { has_no_repeats(result) }

  ids.filter(other => other != id)
}

// Puts `id` just ahead of `before`, or last if that isn't there. It needn't be in the list yet.
pub fn placed(ids: [Text], id: Str, before: Text?) -> List<Text> {
  claim result.count(other => other == id) == 1
  claim without(result, id) == without(ids, id)
  claim if before is some(next) and next != id and ids.has(next) {
    is_just_ahead(result, id, next)
  } else {
    result.last() == id
  }

  claim if has_no_repeats(ids) { has_no_repeats(result) }

  var order = without(ids, id)
  order.insert(order.find_where(other => other == before) else order.size, id)
  order
}

pub type RankChange = add | remove | move_before(Text) | move_last

// A change may be made twice, or from a screen that's out of date. So adding doesn't move what's
// there, and moving doesn't bring back what has gone.
pub fn RankChange.applied_to(self, ids: [Text], id: Str) -> List<Text> {
  claim @turns(ids, id, result)
  claim if has_no_repeats(ids) { has_no_repeats(result) }
  claim every other in result { other == id or ids.has(other) }

  match self {
    :add if not ids.has(id) => placed(ids, id, none)
    :remove => without(ids, id)
    :move_before(next) if ids.has(id) and ids.has(next) and next != id => placed(ids, id, next)
    :move_last if ids.has(id) => placed(ids, id, none)
    else => ids
  }
}

// ## What the claims mean

// The others all stay, in the order that they had, and `id` ends up where it was asked to.
pub spec fn RankChange.turns(self, ids: [Text], id: Str, changed: [Text]) -> Bool {
  changed.filter(other => other != id) == ids.filter(other => other != id) and match self {
    :add => if ids.has(id) {
      changed == ids
    } else {
      changed.size == ids.size + 1 and changed.last() == id
    }
    :remove => not changed.has(id)
    :move_last => if ids.has(id) { changed.last() == id } else { changed == ids }
    :move_before(next) => if ids.has(id) and ids.has(next) and next != id {
      is_just_ahead(changed, id, next)
    } else {
      changed == ids
    }
  }
}

spec fn is_just_ahead(ids: [Text], id: Str, next: Str) -> Bool {
  any i in 1..ids.size { ids[i - 1] == id and ids[i] == next }
}

expect RankChange.add.applied_to(["a", "b"], "a") == ["a", "b"]
expect RankChange.move_last.applied_to(["a", "b"], "a") == ["b", "a"]
expect RankChange.move_before("a").applied_to(["a"], "gone") == ["a"]
expect RankChange.move_before("gone").applied_to(["a", "b"], "a") == ["a", "b"]
expect RankChange.move_before("a").applied_to(["a", "b"], "a") == ["a", "b"]
expect placed(["a", "b", "c"], "c", "a") == ["c", "a", "b"]
expect placed(["a", "b", "c"], "a", "c") == ["b", "a", "c"]
expect placed(["a", "b"], "a", none) == ["b", "a"]
expect placed(["a"], "new", "gone") == ["a", "new"]
