fn join(name: Str) {
  shared_state.change(Shared, (state, tx) => state.join(edit tx, name))
}

fn handle(name: Str, order: Command) {
  shared_state.change(Shared, (state, tx) => state.handle(edit tx, name, order))
}

fn take_output(name: Str) -> Output {
  shared_state.change(Shared, (state, _) => state.take_output(name))
}

test "a player whose outbox overflows is told so and dropped, and the rest are still warned"
    with Shared = new(1) {
  for name in ["ann", "bob"] { join(name) }
  for _ in 0..3000 {
    handle("bob", :say("a".repeat(396)))
    _ = take_output("bob")
  }

  handle("bob", :act(:call_next))
  handle("bob", :act(:attend(:dismiss)))
  shared_state.change(Shared, (state, tx) => state.tick(edit tx))
  expect take_output("bob").text.ends_with("Everyone `out`!\n")
  anns = take_output("ann")
  expect anns.is_last and anns.text.ends_with("a\nYou fell too far behind.\n")
}

test "an outbox holds the ledgers from a whole team's burst of `open` and `close`" {
  var hub = Hub { surgery: Surgery(1) }, tx = Tx.for_test()
  name = "a".repeat(command.max_name_size)
  hub.join(edit tx, name)
  for _ in 0..100 * 20 / 2 {
    hub.handle(edit tx, name, :act(:open_day))
    hub.handle(edit tx, name, :act(:close_day))
  }

  output = hub.take_output(name)
  expect not output.is_last and output.text.count("The day is over.") == 1000
}
