fn Turns.is_next(self, id: RequestId) -> Bool { @may_start(id, (_, _) => true) }

test "requests for the same table run one at a time, in order" {
  var turns = Turns()
  for id in 1..=3 { turns.join(id, is_write: false, tables: ["orders"]) }
  expect turns.is_next(1) and not turns.is_next(2)

  turns.start(1)
  turns.stop(1)
  expect turns.is_next(1) and not turns.is_next(2)

  turns.leave(1)
  expect turns.is_next(2) and not turns.is_next(3)
}

test "a request that's waiting for one table doesn't hold up another" {
  var turns = Turns()
  turns.join(1, is_write: true, tables: ["orders"])
  turns.start(1)
  turns.join(2, is_write: false, tables: ["orders", "users"])
  turns.join(3, is_write: false, tables: ["users"])
  expect not turns.is_next(2) and turns.is_next(3)

  turns.start(3)
  turns.leave(1)
  expect not turns.is_next(2)
  turns.leave(3)
  expect turns.is_next(2)
}
