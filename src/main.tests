// These tests run the real main on a simulated network and clock.
import tasks
import server/scenarios { checkpoint, send_sigterm, write_bytes }

fn with_server(scenario: fn()) {
  scenarios.run(main, settings: ["--listen", "127.0.0.1:8090"], scenario)
}

// Sends text on the named connection, which stays open, and returns what arrives within a second.
fn send(connection: Str, text: Str) -> Text {
  write_bytes(connection, text, 1s).bytes().utf8_lossy()
}

test "a typo keeps the connection open, and quit closes it" with scenarios {
  with_server(() => {
    expect send("a", "gaerset\r\n") == "error unknown command, try help\n"
    expect send("a", "help\r\n").ends_with("usage quit\nok\n")

    reply = write_bytes("a", each("quit\nhelp\n", "quit  # done\nhelp\n"), 1s)
    expect reply.bytes() == "ok\n"
    expect reply.is_closed()
  })
}

test "a line that's too long closes the connection" with scenarios {
  with_server(() => {
    reply = write_bytes("a", "x".repeat(2000) + "\n", 1s)
    expect reply.bytes() == "error a line can have at most 1024 bytes\n"
  })
}

test "a shutdown doesn't wait for an idle client" with scenarios {
  with_server(() => {
    expect send("a", "gearset single sun a 30 ring input 70 carrier output\n") == "ok\n"
    since = checkpoint()
    send_sigterm()
    expect since.exit_codes() == [0]
    elapsed_ms = checkpoint().at - since.at
    expect elapsed_ms < 1000
  })
}

test "callers that work at once each have a stand of their own" with scenarios {
  with_server(() => {
    replies = simulate(only: [], () => tasks.map_index(3, i => {
      caller = "caller-{i}"
      _ = send(caller, "gearset single sun a {20 + 10 * i} ring input 70 carrier output\n")
      _ = send(caller, "clutch band holds a 500\nbuild\n")
      send(caller, "pressure band=800\n")
    }))

    expect replies == ["ok ratio=9/7\n", "ok ratio=10/7\n", "ok ratio=11/7\n"]
  })
}

fn drive(caller: Str, motor_rpm: Int) -> Text {
  _ = send(caller, "gearset single sun a 30 ring input 70 carrier output\n")
  _ = send(caller, "clutch band holds a 500\nbuild\nmotor {motor_rpm}\n")
  send(caller, "shift band\n") + send(caller, "status\n")
}

test "shifts that run at once go as they do alone" with scenarios {
  with_server(() => {
    alone = List.filled_by(2, i => drive("alone-{i}", 1000 + 1000 * i))
    together =
      simulate(only: [], () => tasks.map_index(2, i => drive("caller-{i}", 1000 + 1000 * i)))
    expect together == alone
    expect alone[0] != alone[1] and alone[0].contains("engaged")
  })
}
