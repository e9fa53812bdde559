fn on_main(position: Position) -> Source { Source { position, is_main: true } }
fn on_copy(position: Position) -> Source { Source { position, is_main: false } }

test "a read needs the latest of its caller's marks in its own tables" {
  var marks = Marks()
  marks.record("ann", ["orders"], on_main(9))
  marks.record("ann", ["users", "orders"], on_copy(4))

  expect marks.need("ann", ["users"], Stretches()) == Need { position: 4 }
  expect marks.need("ann", ["users", "orders"], Stretches()) == Need { position: 9 }
  expect marks.need("ann", ["stock"], Stretches()) == Need {}
  expect marks.need("bo", ["orders"], Stretches()) == Need {}
}

test "only the main worker settles a write whose position isn't known" {
  var marks = Marks()
  marks.begin_write("ann", ["orders", "users"])
  expect not marks.need("ann", ["orders"], Stretches()).is_met_by(on_copy(u64.max_value()))

  marks.record("ann", ["orders"], on_main(7))
  expect marks.need("ann", ["orders"], Stretches()).is_met_by(on_copy(7))
  expect not marks.need("ann", ["orders"], Stretches()).is_met_by(on_copy(6))
  expect marks.need("ann", ["users"], Stretches()).is_main_only
}

test "a mark within its table's stretch needs only the start, unless it's in doubt" {
  var marks = Marks(), stretches = Stretches()
  stretches.note(["orders"], Stretch { from: 10, to: 20 }, reached: 20)
  (mark, needed) = each((9, 9), (10, 10), (15, 10), (20, 10), (21, 21))
  marks.record("ann", ["orders"], on_main(u64(mark)))
  marks.record("ann", ["users"], on_main(12))
  expect marks.need("ann", ["orders"], stretches) == Need { position: u64(needed) }
  expect marks.need("ann", ["orders", "users"], stretches).position == max(needed, 12)

  marks.begin_write("ann", ["users"])
  expect marks.need("ann", ["orders", "users"], stretches)
    == Need { position: u64(max(needed, 12)), is_main_only: true }

  marks.begin_write("ann", ["orders"])
  expect marks.need("ann", ["orders"], stretches)
    == Need { position: u64(mark), is_main_only: true }
}

test "the store's rule refuses a mark that's removed or moved back" {
  var before = Marks()
  before.record("ann", ["orders"], on_main(9))

  var moved_back = copy before, removed = copy before
  moved_back.rows.put(("ann", "orders"), Mark { position: 8 })
  removed.rows.remove(("ann", "orders"))
  expect not moved_back.only_moved_forward(before)
  expect not removed.only_moved_forward(before)
}
