fn join(name: Str) {
  shared_state.change(Shared, (state, tx) => state.join(edit tx, name))
}

fn handle(name: Str, order: Command) {
  shared_state.change(Shared, (state, tx) => state.handle(edit tx, name, order))
}

fn take_output(name: Str) -> Output {
  shared_state.change(Shared, (state, _) => state.take_output(name))
}

test "a player whose outbox overflows is told so and dropped, and the rest are still warned"
    with Shared = new(1) {
  for name in ["ann", "bob"] { join(name) }
  for _ in 0..3000 {
    handle("bob", :say("a".repeat(396)))
    _ = take_output("bob")
  }

  handle("bob", :act(:call_next))
  handle("bob", :act(:attend(:dismiss)))
  shared_state.change(Shared, (state, tx) => state.tick(edit tx))
  expect take_output("bob").text.ends_with("Everyone `out`!\n")
  anns = take_output("ann")
  expect anns.is_last and anns.text.ends_with("a\nYou fell too far behind.\n")
}
