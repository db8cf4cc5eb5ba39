// Runs the real main on a simulated network and clock, and tests how it starts and stops. What
// players see is tested in scenes/, by subject.
import random
import server/scenarios { checkpoint, send_sigterm }
import ./scenes/helpers/players { join, receive, send }

pub const default_seed = 1

// The generator that a server with the default seed starts with. A test can make the same
// manticores from it, and so look up troubles that no player is shown.
pub fn server_rng() -> random.Rng { random.new(default_seed) }

pub fn with_server(scenario: fn(), seed: Int = default_seed) {
  scenarios.run(main, settings: ["--listen", "127.0.0.1:8090", "--seed", "{seed}"], scenario)
}

test "the exit code is 2 for a bad option, and 1 for an address that's in use" with scenarios {
  with_server(() => {
    for options in ["", "--listen nonsense"] {
      expect scenarios.run_command(options).exit_code == 2
    }

    expect scenarios.run_command("--listen 127.0.0.1:8090").exit_code == 1
  }, seed: 7)
}

test "a shutdown says goodbye" with scenarios {
  with_server(() => {
    join(["ann"])
    since = checkpoint()
    send_sigterm()
    expect since.exit_codes() == [0]
    expect receive("ann") == "The surgery is closing. Goodbye.\n"
  })
}

test "a shutdown doesn't wait for a player's lines" with scenarios {
  with_server(() => {
    join(["ann"])
    _ = send("ann", "say x\n".repeat(500))
    since = checkpoint()
    send_sigterm()
    expect since.exit_codes() == [0]
    expect receive("ann").ends_with("The surgery is closing. Goodbye.\n")
  })
}
