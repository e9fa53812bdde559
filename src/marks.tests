fn on_main(position: Position) -> Source { Source { position, is_main: true } }
fn on_copy(position: Position) -> Source { Source { position, is_main: false } }

test "a read needs the latest of its caller's marks in its own tables" {
  var marks = Marks()
  marks.record("ann", ["orders"], on_main(9))
  marks.record("ann", ["users", "orders"], on_copy(4))

  expect marks.need("ann", ["users"]) == Need { position: 4 }
  expect marks.need("ann", ["users", "orders"]) == Need { position: 9 }
  expect marks.need("ann", ["stock"]) == Need {}
  expect marks.need("bo", ["orders"]) == Need {}
}

test "only the main worker settles a write whose position isn't known" {
  var marks = Marks()
  marks.begin_write("ann", ["orders", "users"])
  expect not marks.need("ann", ["orders"]).is_met_by(on_copy(u64.max_value()))

  marks.record("ann", ["orders"], on_main(7))
  expect marks.need("ann", ["orders"]).is_met_by(on_copy(7))
  expect not marks.need("ann", ["orders"]).is_met_by(on_copy(6))
  expect marks.need("ann", ["users"]).is_main_only
}

test "the store's rule refuses a mark that's removed or moved back" {
  var before = Marks()
  before.record("ann", ["orders"], on_main(9))

  var moved_back = copy before, removed = copy before
  moved_back.rows.put(("ann", "orders"), Mark { position: 8 })
  removed.rows.remove(("ann", "orders"))
  expect not moved_back.only_moved_forward(before)
  expect not removed.only_moved_forward(before)
}
