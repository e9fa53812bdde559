fn on_main(position: Position) -> Source { Source { position, is_main: true } }
fn on_copy(position: Position) -> Source { Source { position, is_main: false } }

test "a read needs the latest of its caller's marks in its own tables" {
  var marks = Marks()
  marks.record("ann", ["orders"], on_main(9))
  marks.record("ann", ["users", "orders"], on_copy(4))

  expect marks.need("ann", ["users"], Stretches()) == Need { position: 4 }
  expect marks.need("ann", ["users", "orders"], Stretches()) == Need { position: 9 }
  expect marks.need("ann", ["stock"], Stretches()) == Need {}
  expect marks.need("bo", ["orders"], Stretches()) == Need {}
}

test "only the main worker settles a write whose position isn't known" {
  var marks = Marks()
  marks.begin_write("ann", ["orders", "users"])
  expect not marks.need("ann", ["orders"], Stretches()).is_met_by(on_copy(u64.max_value()))

  marks.record("ann", ["orders"], on_main(7))
  expect marks.need("ann", ["orders"], Stretches()).is_met_by(on_copy(7))
  expect not marks.need("ann", ["orders"], Stretches()).is_met_by(on_copy(6))
  expect marks.need("ann", ["users"], Stretches()).is_main_only
}

test "a mark within its table's stretch needs only the start, unless it's in doubt" {
  var marks = Marks(), stretches = Stretches()
  stretches.note(["orders"], Stretch { from: 10, to: 20 }, reached: 20)
  (mark, needed) = each((9, 9), (10, 10), (15, 10), (20, 10), (21, 21))
  marks.record("ann", ["orders"], on_main(u64(mark)))
  marks.record("ann", ["users"], on_main(12))
  expect marks.need("ann", ["orders"], stretches) == Need { position: u64(needed) }
  expect marks.need("ann", ["orders", "users"], stretches).position == max(needed, 12)

  marks.begin_write("ann", ["users"])
  expect marks.need("ann", ["orders", "users"], stretches)
    == Need { position: u64(max(needed, 12)), is_main_only: true }

  marks.begin_write("ann", ["orders"])
  expect marks.need("ann", ["orders"], stretches)
    == Need { position: u64(mark), is_main_only: true }
}

test "the store's rule refuses a mark that's removed or moved back" {
  var before = Marks()
  before.record("ann", ["orders"], on_main(9))

  var moved_back = copy before, removed = copy before
  moved_back.rows.put(("ann", "orders"), Mark { position: 8 })
  removed.rows.remove(("ann", "orders"))
  expect not moved_back.only_moved_forward(before)
  expect not removed.only_moved_forward(before)
}

fn guest_to_ann(take tables: List<TableName>) -> Handover {
  Handover { old_name: "guest", new_name: "ann", tables }
}

test "a handover copies the old name's marks on the listed tables, and adds no others" {
  var marks = Marks()
  marks.record("guest", ["baskets", "orders", "users"], on_main(9))
  marks.begin_write("guest", ["orders"])
  handover = guest_to_ann(["stock", "baskets", "orders"])
  expect marks.would_gain_by(handover) and marks.would_change_by(handover)

  marks.hand_over(handover)
  for caller in [Caller("guest"), Caller("ann")] {
    expect marks.get(caller, "baskets") == Mark { position: 9 }
    expect marks.get(caller, "orders") == Mark { position: 9, is_in_doubt: true }
  }

  expect marks.count() == 5
  expect not marks.would_gain_by(handover) and not marks.would_change_by(handover)
}

test "a handover never moves the new name's mark back, or clears its doubt" {
  (guest_at, ann_at, later) = each((5, 9, 9), (9, 9, 9), (9, 5, 9))
  doubted = each(List<Caller>(), ["guest"], ["ann"], ["guest", "ann"])
  var marks = Marks()
  marks.record("guest", ["baskets"], on_main(u64(guest_at)))
  marks.record("ann", ["baskets"], on_main(u64(ann_at)))
  for caller in doubted { marks.begin_write(caller, ["baskets"]) }

  expected = Mark { position: u64(later), is_in_doubt: not doubted.is_empty() }
  handover = guest_to_ann(["baskets"])
  expect not marks.would_gain_by(handover)
  expect marks.would_change_by(handover) == (marks.get("ann", "baskets") != expected)

  marks.hand_over(handover)
  expect marks.get("ann", "baskets") == expected
}
