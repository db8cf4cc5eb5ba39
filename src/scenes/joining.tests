// Giving a name, and leaving the team.
import tasks
import server/scenarios { close, wait, write_bytes, write_bytes_until }
import /src/main { with_server }
import ./helpers/players { join, receive, send, with_team }

test "a name is free again once its player has quit or dropped" with scenarios {
  with_team(() => {
    expect send("other", "ann").ends_with("That name is taken. Try another.\n")
    expect send("other", "4nn").starts_with("A name is 1 to 16 letters")
    expect send("ann", "quit") == "Goodbye.\n"
    expect send("other", "ann").contains("ann joins the team.")
    close("other")
    expect receive("bob") == "ann has gone home.\nann joins the team.\nann has gone home.\n"
  })
}

test "of those who ask for one name at once, one gets it" with scenarios {
  with_server(() => {
    replies = simulate(only: [], () => tasks.map_index(3, i => {
      write_bytes_until("client-{i}", "ann\n", 5s, reply => reply.bytes().contains(".")).bytes()
    }))

    expect replies.count(reply => reply.contains("ann joins")) == 1
    expect replies.count(reply => reply.contains("is taken")) == 2
  })
}

test "at the name prompt, only a line of over 400 bytes ends the connection" with scenarios {
  with_team(() => {
    reply = write_bytes("cat", "{"a".repeat(401)}\n", 200ms)
    expect reply.bytes().ends_with("name?\nThat line is too long. Goodbye.\n") and reply.is_closed()
    expect send("dan", "a".repeat(400))
      .ends_with("name?\nA name is 1 to 16 letters, a to z. What's yours?\n")
    expect send("dan", "dan").starts_with("dan joins the team.")
  }, seed: 7)
}

test "bad names don't extend the minute for giving one" with scenarios {
  with_server(() => {
    for _ in 0..2 {
      expect send("lurker", "?").ends_with("What's yours?\n")
      wait(40s)
    }

    expect write_bytes("lurker", "", 200ms).is_closed()
  })
}

table Stall | text: Str {
  silence   | ""
  one_byte  | "?"
  bad_name  | "?\n"
  used_name | "?\nbob\n"
}

test "whatever a client sends in place of a name, it gets just a minute" (stalls: [Stall; 5])
    with scenarios {
  with_server(() => {
    join(["bob"])
    for stall in stalls {
      expect not write_bytes("lurker", stall.text, 200ms).is_closed()
      wait(11s)
    }

    expect not write_bytes("lurker", "", 200ms).is_closed()
    expect write_bytes("lurker", "", 5s).is_closed()
    expect send("bob", "say still here") == "bob says: still here\n"
  })
}

test "nothing that follows `quit` is obeyed" with scenarios {
  with_team(() => {
    expect send("ann", "quit\nsay boo") == "Goodbye.\n"
    expect receive("bob") == "ann has gone home.\n"
  })
}

test "a player who drops while their lines are waiting soon leaves the team" with scenarios {
  with_team(() => {
    _ = send("ann", "say x\n".repeat(500))
    close("ann")
    wait(1s)
    expect receive("bob").ends_with("ann has gone home.\n")
  })
}
