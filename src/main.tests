// These tests run the real main on a simulated network and clock.
import net
import random
import tasks
import server/scenarios { checkpoint, send_sigterm, wait, write_bytes, write_bytes_until }
import ./helpers { pick, three_speed }
import ./session { Session }

fn with_server(scenario: fn()) {
  scenarios.run(main, settings: ["--listen", "127.0.0.1:8090"], scenario)
}

// Sends text on the named connection, which stays open, and returns what arrives within a second.
fn send(connection: Str, text: Str) -> Text {
  write_bytes(connection, text, 1s).bytes().utf8_lossy()
}

test "a typo keeps the connection open, and quit closes it" with scenarios {
  with_server(() => {
    expect send("a", "gaerset\r\n") == "error unknown command, try help\n"
    expect send("a", "help\r\n").ends_with("usage quit\nok\n")

    reply = write_bytes("a", each("quit\nhelp\n", "quit  # done\nhelp\n"), 1s)
    expect reply.bytes() == "ok\n"
    expect reply.is_closed()
  })
}

test "quit with more words is a mistake, which keeps the connection open" with scenarios {
  with_server(() => {
    expect send("a", three_speed + "build\n") == "ok\n".repeat(7)
    expect send("a", "quit now\n") == "error usage: quit\n"
    expect send("a", "inspect\n") == "ok wear=none\n"
  })
}

test "a line that's too long closes the connection" with scenarios {
  with_server(() => {
    reply = write_bytes("a", "x".repeat(2000) + "\n", 1s)
    expect reply.bytes() == "error a line can have at most 1024 bytes\n"
  })
}

test "a line can have 1024 bytes, and no more" with scenarios {
  with_server(() => {
    expect send("a", "ratio".pad_end(1024) + each("\n", "\r\n")) == "ok ratio=neutral\n"
    expect write_bytes("a", "ratio".pad_end(1025) + "\n", 1s).is_closed()
  })
}

// Sends the pieces a moment apart on a new connection, closes its sending side, and returns all
// that arrives. It fails if the connection is reset, or is still open after a minute.
fn send_and_close(pieces: [Str]) -> Text {
  client = net.connect("127.0.0.1", 8090)
  for piece in pieces {
    client.add(piece)
    wait(10ms)
  }

  Net.shutdown(client)
  var replies = List<u8>()
  while tasks.limit_waits(1m, () => client.next()) is some(bytes) { replies.append(bytes) }
  replies.utf8_lossy()
}

test "a last line with no newline is answered once the caller closes their side" with scenarios {
  with_server(() => {
    expect send_and_close([three_speed + "ratio forward low"])
      == "ok\n".repeat(6) + "ok ratio=59/24\n"
  })
}

test "a last comment with no newline gets no reply" with scenarios {
  with_server(() => { expect send_and_close(["# done"]) == "" })
}

// What a script is owed, going by README.md: a reply to each line, until one ends the connection.
fn replies_to(script: Str) -> Text {
  var session = Session(), replies = ""
  for line in script.split('\n') {
    if line.trim_suffix("\r").size > 1024 {
      return replies + "error a line can have at most 1024 bytes\n"
    }

    if line.trim() == "quit" { return replies + "ok\n" }
    replies.add(session.answer(line))
  }

  replies
}

fn random_script(edit rng: random.Rng) -> Text {
  lines = List.filled_by(1 + rng.below(5), _ => {
    line = pick(edit rng, ["", "# é", "ratio low", "shift low", "run 100", "trace", "oops", "quit"])
    Text(line).pad_end(pick(edit rng, [0, 0, 0, 0, 1023, 1024, 1025, 1026]))
      + pick(edit rng, ["\n", "\r\n"])
  })

  script = three_speed + "build\n" + lines.join("")
  script.first_bytes(script.size - pick(edit rng, [0, 1, 1, 2, rng.below(script.size)]))
}

test "every command before the close is answered, wherever the script stops or pauses"
    with scenarios {
  with_server(() => {
    var rng = random.new(1)
    for _ in 0..300 {
      script = random_script(edit rng)
      first = script.first_bytes(script.size - pick(edit rng, [0, 1, rng.below(script.size + 1)]))
      expect send_and_close([first, script.trim_prefix(first)]) == replies_to(script)
    }
  })
}

test "a last line can have 1024 bytes, and no more" with scenarios {
  with_server(() => {
    expect send_and_close(["ratio".pad_end(1024) + each("", "\r")]) == "ok ratio=neutral\n"
    expect send_and_close(["ratio".pad_end(each(1025, 1026))])
      == "error a line can have at most 1024 bytes\n"
  })
}

test "no part of a web browser's request is taken as a last line" with scenarios {
  with_server(() => {
    request = "POST / HTTP/1.1\r\n" + each("", "\r\nratio", "\r\nratio\n")
    expect send_and_close([request]) == ""
  })
}

test "half a line isn't carried out at a timeout or a shutdown" with scenarios {
  with_server(() => {
    expect send("a", "ratio") == ""
    if each(false, true) { send_sigterm() }
    reply = write_bytes("a", "", 31m)
    expect reply.is_closed() and reply.bytes().is_empty()
  })
}

const readme: Str = embed "../README.md"

// Returns the first of README.md's indented blocks that begins so, without its indentation.
fn readme_block(start: Str) -> Text {
  block = readme.split_text("\n\n").first_where(lines => lines.starts_with("    {start}"))
    else panic("README.md has no such block")
  block.lines().map(line => "{line.trim()}\n").join("")
}

test "README.md's first example runs as shown" with scenarios {
  shell = readme_block("exec")
  script = try shell.split_text("'").get(1)
  with_server(() => { expect send_and_close([script]) == readme_block("ok") })
}

const find_the_wear: Str = embed "../examples/find-the-wear.txt"

test "the example finds its wear" with scenarios {
  with_server(() => {
    expect send_and_close([three_speed, find_the_wear]) == "ok\n".repeat(10) + """
      fill clutch=forward delay_ms=100
      heat clutch=forward joules=6756 peak_c=104
      fill clutch=band delay_ms=100
      engaged at_ms=260
      ok ratio=35/24 input_rpm=1231 output_rpm=844
      fill clutch=direct delay_ms=150
      heat clutch=direct joules=1427 peak_c=87
      heat clutch=band joules=343 peak_c=82
      flare rise_rpm=343 at_ms=157
      engaged at_ms=225
      ok ratio=1/1 input_rpm=859 output_rpm=859
      suspect clutch=direct wear=light,medium
      suspect clutch=band wear=light
      ok verdict=worn
      heat clutch=direct joules=1329 peak_c=93
      fill clutch=low delay_ms=100
      heat clutch=low joules=858 peak_c=82
      engaged at_ms=165
      ok ratio=59/24 input_rpm=1832 output_rpm=745
      fill clutch=band delay_ms=100
      heat clutch=band joules=1954 peak_c=94
      heat clutch=low joules=286 peak_c=83
      engaged at_ms=196
      ok ratio=35/24 input_rpm=1348 output_rpm=925
      suspect clutch=direct wear=light,medium
      ok verdict=worn
      refused reverse: the output is still turning forward
      ok

      """
  })
}

test "a connection is closed after 30 idle minutes" with scenarios {
  with_server(() => {
    expect send("a", "ratio\n") == "ok ratio=neutral\n"
    expect not write_bytes("a", "", 29m).is_closed()
    expect write_bytes("a", "", 2m).is_closed()
  })
}

test "a caller who pauses partway through a line keeps their stand" with scenarios {
  with_server(() => {
    expect send("a", three_speed + "build\nratio for").ends_with("ok\n")
    expect not write_bytes("a", "", 2m).is_closed()
    expect send("a", "ward low\n") == "ok ratio=59/24\n"
  })
}

// The traces are more than the network holds, so the server has to wait for them to be read.
test "a caller has 30 minutes, whatever the server is waiting for" with scenarios {
  (before, after, reply_end) = each(
    ("", "ratio low\n", "ok ratio=neutral\n"),
    ("ratio l", "ow\n", "ok ratio=neutral\n"),
    ("trace\n".repeat(20) + "inspect\n", "", "ok wear=none\n"),
  )
  (pause, is_kept) = each((29m, true), (31m, false))
  with_server(() => {
    _ = send("a", three_speed + "build\nrun 100\n")
    _ = write_bytes_until("a", before, 0s, _ => true)
    wait(pause)
    expect send("a", after).ends_with(reply_end) == is_kept
  })
}

test "a shutdown doesn't wait for an idle client" with scenarios {
  with_server(() => {
    expect send("a", "gearset single sun a 30 ring input 70 carrier output\n") == "ok\n"
    since = checkpoint()
    send_sigterm()
    expect since.exit_codes() == [0]
    elapsed_ms = checkpoint().at - since.at
    expect elapsed_ms < 1000
  })
}

test "callers that work at once each have a stand of their own" with scenarios {
  with_server(() => {
    replies = simulate(only: [], () => tasks.map_index(3, i => {
      caller = "caller-{i}"
      _ = send(caller, "gearset single sun a {20 + 10 * i} ring input 70 carrier output\n")
      _ = send(caller, "clutch band holds a 500\nbuild\n")
      send(caller, "pressure band=800\n")
    }))

    expect replies == ["ok ratio=9/7\n", "ok ratio=10/7\n", "ok ratio=11/7\n"]
  })
}

fn drive(caller: Str, motor_rpm: Int) -> Text {
  _ = send(caller, "gearset single sun a 30 ring input 70 carrier output\n")
  _ = send(caller, "clutch band holds a 500\nbuild\nmotor {motor_rpm}\n")
  send(caller, "shift band\n") + send(caller, "status\n")
}

test "shifts that run at once go as they do alone" with scenarios {
  with_server(() => {
    alone = List.filled_by(2, i => drive("alone-{i}", 1000 + 1000 * i))
    together =
      simulate(only: [], () => tasks.map_index(2, i => drive("caller-{i}", 1000 + 1000 * i)))
    expect together == alone
    expect alone[0] != alone[1] and alone[0].contains("engaged")
  })
}

test "tests that run at once go as they do alone" with scenarios {
  with_server(() => {
    scripts = ["wear none", "wear band light", "wear low heavy"].map(wear => {
      "{three_speed}build\n{wear}\ntest\nstatus"
    })

    expect tasks.map(scripts, script => send_and_close([script]))
      == scripts.map(script => replies_to(script))
  })
}

test "one caller's wear, refusals and mistakes don't reach another's stand" with scenarios {
  with_server(() => {
    for caller in ["a", "b"] { _ = send(caller, three_speed + "build\nmotor 2000\n") }
    questions = "status\ntrace\ninspect\ndiagnose\n"
    before = send("b", questions)

    _ = send("a", "wear low heavy\nload 50\npressure forward=800 band=800\nrun 300\n")
    expect send("a", "shift direct low\n")
      == "refused reverse: the output is still turning forward\n"
    expect write_bytes("a", "x".repeat(2000) + "\n", 1s).is_closed()
    expect send("b", questions) == before
    expect send("b", "pressure direct=800 low=800\n") == "ok ratio=-24/11\n"
  })
}

// The runs are short, so that many orders of the tasks can be tried.
test "short runs that overlap each reach their own caller's stand" with scenarios {
  with_server(() => {
    for i in 0..3 {
      _ = send(
        "caller-{i}",
        "gearset single sun case {20 + 10 * i} ring input 70 carrier output\nbuild\n",
      )
    }

    replies =
      simulate(only: [], () => tasks.map_index(3, i => send("caller-{i}", "run {i + 1}\ntrace\n")))
    for i, reply in replies {
      expect reply.contains("ok ratio={9 + i}/7 ")
      expect reply.count("sample") == i + 1
    }
  })
}
