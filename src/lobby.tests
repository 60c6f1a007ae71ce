test "a long list of rooms is cut short, so that it fits in an outbox" {
  var state = Lobby {}, tx = Tx.for_test()
  for i in 0..3 * (max_rooms_listed + 5) {
    state.join(edit tx, state.connect(), (i / 3).zero_pad(16), i.zero_pad(16))
  }

  listed = state.list_rooms()
  expect listed.lines().size == max_rooms_listed + 1 and listed.ends_with("And 5 more.\n")
  expect listed.size < max_outbox_size / 2
}

test "a full outbox gets a last line, and nothing after it" {
  var state = Lobby {}, tx = Tx.for_test()
  id = state.connect()
  filler = "x".repeat(max_outbox_size)
  for text in [filler[..], "one too many", "ignored"] { state.tell(edit tx, id, text) }
  expect state.take_outbox(id)
    == Outbox { text: "{filler}You fell too far behind. Goodbye.\n", is_last: true }
}
