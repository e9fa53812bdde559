test "a request names its caller and tables, and the rest of the line is its query" {
  expect parse_request("WRITE ann Orders,users,orders  a, b") == Request {
    kind: :write,
    caller: "ann",
    tables: ["orders", "users"],
    query: Frozen.of(copy " a, b".bytes),
  }
}

test "a request with a missing or malformed part isn't valid" {
  line = each(
    "",
    "READ",
    "READ ann",
    "READ ann t",
    "READ ann t ",
    "READ  t q",
    "READ ann  q",
    "READ ann t, q",
    "read ann t q",
    "READ é t q",
  )
  expect parse_request(line) is none
}

test "names and lists of tables have limits" {
  for extra in 0..=1 {
    name = "n".repeat(128 + extra)
    tables = List.filled_by(256 + extra, i => "t{i}").join(",")
    for line in ["READ {name} t q", "READ ann {name} q", "READ ann {tables} q"] {
      expect (parse_request(line) is none) == (extra == 1)
    }

    for line in ["QUIET 1 2 {name}", "QUIET 1 2 {tables}"] {
      expect (parse_worker_message(line) is none) == (extra == 1)
    }

    for rest in ["{name} ann t", "guest {name} t", "guest ann {name}", "guest ann {tables}"] {
      expect (parse_app_command("HANDOVER {rest}") is none) == (extra == 1)
    }
  }
}

expect parse_worker_message("ANSWER 7 18446744073709551615")
  == :answer(7, u64.max_value(), Frozen.of([]))

expect parse_worker_message("ANSWER 7") is none
expect parse_admin_command("PREVIEW east,") is none

expect parse_worker_message("QUIET 0 18446744073709551615 Orders,users,orders")
  == :quiet(["orders", "users"], Stretch { from: 0, to: u64.max_value() })

test "a report with a missing or malformed part isn't valid" {
  line = each(
    "QUIET",
    "QUIET 1 t",
    "QUIET 1 2 ",
    "QUIET 1 2 t u",
    "QUIET 1  2 t",
    "QUIET -1 2 t",
    "QUIET 1 18446744073709551616 t",
    "QUIET 1 2 é",
    "quiet 1 2 t",
  )
  expect parse_worker_message(line) is none
}

expect parse_app_command("HANDOVER Guest Ann Orders,users,orders")
  == :handover(Handover { old_name: "Guest", new_name: "Ann", tables: ["orders", "users"] })

test "a handover with a missing or malformed part isn't valid" {
  line = each(
    "HANDOVER",
    "HANDOVER guest",
    "HANDOVER guest ann ",
    "HANDOVER guest ann t ",
    "HANDOVER guest ann ,t",
    "HANDOVER  ann t",
    "HANDOVER guest  t",
    "HANDOVER guest ann  t",
    "HANDOVER guest,bo ann t",
    "HANDOVER guest é t",
    "handover guest ann t",
  )
  expect parse_app_command(line) is none
}

test "no line makes a parser panic" (rest: List<u8>) {
  start =
    each("", "READ a ", "HANDOVER a ", "WORKER a ", "ANSWER 1 ", "AT ", "QUIET 1 2 ", "PREVIEW ")
  line = concat([start, rest])
  _ = (parse_greeting(line), parse_app_command(line))
  _ = (parse_worker_message(line), parse_admin_command(line))
}

test "a request keeps its caller's name as it is, and every table that it lists" {
  names = List.filled_by(each(1, 3, 256), index => "table-{index}")
  request = parse_request("READ Ann {names.join(",").upper_ascii()} q") else panic("it's valid")
  expect request.caller == "Ann" and request.tables.map(name => "{name}") == names
}
