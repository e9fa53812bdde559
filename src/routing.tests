const east = Candidate { name: "east", position: 10 }
const west = Candidate { name: "west", position: 20 }

fn route(copies: [Candidate], position: Position, may_wait: Bool = true) -> Route {
  choose(copies, true, Need { position }, may_wait)
}

test "a copy that's exactly at the caller's mark is fresh enough" {
  expect route([east], 10) == :to_copy("east")
  expect route([east, west], 11) == :to_copy("west")
}

test "a read waits for a copy that's behind, and then uses the main worker" {
  expect route([east], 11) == :wait
  expect route([east], 11, may_wait: false) == :to_main
  expect choose([east], false, Need { position: 11 }, false) == :nowhere
}

test "a read doesn't wait when no copy could help" {
  expect route([], 0) == :to_main
  expect route([Candidate { ..west, is_paused: true }], 0) == :to_main
  expect choose([west], true, Need { is_main_only: true }, true) == :to_main
}

test "the least busy copy is chosen, and equally busy ones take turns" {
  expect route([Candidate { ..east, load: 2 }, Candidate { ..west, load: 1 }], 0)
    == :to_copy("west")
  expect route([Candidate { ..east, last_request: 7 }, west], 0) == :to_copy("west")
  expect route([east, Candidate { ..west, last_request: 7 }], 0) == :to_copy("east")
}
