fn board_with(edit tx: Tx, workers: [WorkerName]) -> Switchboard {
  var board = Switchboard { next_id: 1 }
  for name in workers { expect board.join(edit tx, name, 10) }
  board
}

fn Switchboard.open_read(edit self, caller: Caller) -> RequestId {
  @open(Request { kind: :read, caller, tables: ["orders"], query: Frozen.of([]) })
}

test "an answer counts only from the worker that owes it, and only once" {
  var tx = Tx.for_test(), board = board_with(edit tx, ["main", "east"])
  id = board.open_read("ann")
  expect board.dispatch_read(edit tx, State(), id, true, Clock.monotonic()) == :to_copy("east")
  expect not board.answer(edit tx, "east", id, 12, none)

  expect board.take_job(edit tx, State(), "east")?.id == id
  expect not board.answer(edit tx, "main", id, 12, none)
  expect board.answer(edit tx, "east", id, 12, Frozen.of([]))
  expect not board.answer(edit tx, "east", id, 12, none)
  expect board.outcome(id) is some(:answered(Answer { worker: "east", position: 12, .. }))
  expect board.position("east") == 12
}

test "a read that was queued for a copy goes elsewhere once the copy is paused" {
  var tx = Tx.for_test(), board = board_with(edit tx, ["main", "east"]), saved = State()
  id = board.open_read("ann")
  expect board.dispatch_read(edit tx, saved, id, true, Clock.monotonic()) == :to_copy("east")

  saved.pause("east", Moment.epoch())
  expect board.take_job(edit tx, saved, "east") is none
  expect board.outcome(id) is some(:lost) and board.load("east") == 0
  board.retry(edit tx, id)
  expect board.dispatch_read(edit tx, saved, id, true, Clock.monotonic()) == :to_main
}

test "a read that's closed at any stage leaves nothing behind" {
  var tx = Tx.for_test(), board = board_with(edit tx, ["east"])
  stage = each(0..3)
  id = board.open_read("ann")
  if stage >= 1 {
    _ = board.dispatch_read(edit tx, State(), id, true, Clock.monotonic())
  }

  if stage >= 2 { _ = board.take_job(edit tx, State(), "east") }

  for _ in 0..2 { board.close(edit tx, id) }
  expect board.answer(edit tx, "east", id, 10, none) == (stage == 2)
  expect board.entries.is_empty() and board.turns.is_empty() and board.load("east") == 0
}
