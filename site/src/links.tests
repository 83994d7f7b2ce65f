test "a ticket's code reads back" (ticket: Ticket) { expect Ticket.parse(ticket.code()) == ticket }

test "an encore's code has its level, its aim and its number" {
  ticket = Ticket { occasion: :encore(Encore { level: 3, aim: :turns }), seed: 17 }
  expect ticket.code() == "encore-3-turns-17" and Ticket.parse("encore-3-turns-17") == ticket
}

test "a damaged encore's code is refused" {
  for end in ["", "-1", "-1-turns", "-1-turns-", "-1-turns-1-1", "-1-turns-4294967296"] {
    expect Ticket.parse("encore{end}") is none
  }

  for middle in ["0-places", "9-places", "-1-places", "2-jam", "places-2"] {
    expect Ticket.parse("encore-{middle}-1") is none
  }
}

test "a damaged code is refused" {
  for code in ["", "monday", "monday-", "someday-4", "monday--4", "monday-4294967296", "monday-x"] {
    expect Ticket.parse(code) is none
  }
}
