const far_ahead = u64.max_value()

fn span(from: Position, to: Position) -> Stretch { Stretch { from, to } }

test "a report that shares a position is joined, and otherwise the later stretch is kept" {
  (reported, kept) = each(
    (span(200, 300), span(100, 300)),
    (span(50, 100), span(50, 200)),
    (span(120, 130), span(100, 200)),
    (span(0, far_ahead), span(0, far_ahead)),
    (span(201, 202), span(201, 202)),
    (span(0, 99), span(100, 200)),
  )

  var stretches = Stretches()
  for stretch in [span(100, 200), reported] { stretches.note(["t"], stretch, far_ahead) }
  expect stretches.list() == [("t", kept)]
}

test "only the first 1,024 tables to get a stretch have one, and theirs can still grow" {
  var stretches = Stretches()
  stretches.note(["too-short"], span(100, 200), reached: 100)
  stretches.note(List.filled_by(1_023, i => "t{i}").filter_map(TableName.of), span(1, 2), 2)
  stretches.note(["z", "a"], span(1, 2), 2)
  stretches.note(["a", "z"], span(2, 3), 3)
  expect stretches.list().size == 1_024
  expect stretches.get("z") == span(1, 3) and stretches.get("a") is none
}

type Point = u8 where it <= 9

// The ticket's words, with a stretch as a list of its positions.
test "a table's stretch is what a plain list of positions says" (
  reports: List<(Point, Point, Point)>,
) {
  var stretches = Stretches(), kept = List<Int>()
  for (from, to, reached) in reports {
    stretches.note(["t"], span(from, to), reached)

    counted = List.filled_by(10, i => i).filter(it => from <= it <= to and it <= reached)
    if counted.size > 1 {
      if counted.any(it => kept.has(it)) {
        for position in counted { kept.push_unique(position) }
      } else if kept.all(it => it < counted[0]) {
        kept = counted
      }
    }

    for position in 0..10 {
      expect (stretches.get("t")?.has(u64(position)) else false) == kept.has(position)
    }
  }
}
