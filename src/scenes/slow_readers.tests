// Players who fall behind in reading their news.
import net
import tasks
import server/scenarios { close, wait }
import /src/main { with_server }
import ./helpers/players { await_text, drop_in, join, receive, send, with_team }

type Pages = Int where 0 <= it <= 100

type Flood = Int where 0 <= it <= 1500

type Exit = quits | finishes_sending | disconnects

// Ann ends up in the back row, having read nothing. About 50 pages of help fill her connection.
fn send_ann_in_unread(pages: Size) -> net.Conn {
  join(["bob"])
  _ = send("bob", "next")
  ann = net.connect("127.0.0.1", 8090)
  ann.add("ann\nclimb c\n{"help\n".repeat(pages)}")
  wait(25s)
  ann
}

// Visitors say more than an outbox holds, in less time than a write may wait.
fn talk_a_megabyte() {
  _ = tasks.map_index(15, i => drop_in("v".repeat(i + 1), "say {"a".repeat(396)}\n".repeat(200)))
}

test "a player who stops reading is dropped, and holds nobody up" with scenarios {
  with_team(() => {
    speech = "a".repeat(396)
    var heard = ""
    for _ in 0..3000 { heard.add(send("ann", "say {speech}")) }
    wait(2m)
    heard.add(receive("ann"))
    expect heard.count(speech) == 3000
    expect heard.contains("bob has gone home.")
  })
}

test "a player who has fallen behind in reading can still climb out" with scenarios {
  with_server(() => {
    ann = send_ann_in_unread(100)
    _ = send("bob", "dismiss")
    ann.add("out\n")
    heard = await_text("bob", "has left")
    expect heard.contains("ann is outside") and not heard.contains("still inside")
  })
}

test "however much is unread either way, `out` begins at once, and the news isn't lost" (
  pages: Pages,
  flood: Flood,
) with scenarios {
  with_server(() => {
    ann = send_ann_in_unread(pages)
    ann.add("{"look\n".repeat(flood)}out\n")
    expect receive("bob").ends_with("ann starts to climb out.\n")

    var heard = List<u8>()
    while not heard.contains("ann starts to climb out.") {
      heard += ann.next() else panic("she was dropped")
    }

    expect heard.utf8_lossy().count("say WORDS") == pages
  })
}

test "a player who is dropped for falling behind isn't left in the mouth" with scenarios {
  set_time_limit(120s)
  with_server(() => {
    ann = send_ann_in_unread(0)
    close("bob")
    talk_a_megabyte()
    expect send("cat", "cat").contains("Team: cat outside.")
    Net.close(ann)
  })
}

test "however a player goes, and whatever they haven't read, they're gone at once" (
  pages: Pages,
  exit: Exit,
) with scenarios {
  with_server(() => {
    ann = send_ann_in_unread(pages)
    _ = receive("bob")
    match exit {
      :quits => ann.add("quit\n")
      :finishes_sending => Net.shutdown(ann)
      :disconnects => Net.close(ann)
    }

    expect receive("bob") == "ann has gone home.\n"
    wait(2m)
    expect not receive("bob").contains("ann ")
  })
}
