// Checks the built server over real sockets, with the largest gearbox and the longest run. PROGRAM
// is its path, and PORT is a free port.
import exec
import net
import settings
import unix

const eight_speed: Str = embed "../examples/eight-speed.txt"

// Six gear sets in a row, each of which is either a reduction or direct.
fn largest_gearbox() -> List<Text> {
  shafts = ["input", "a", "b", "c", "d", "e", "output"]
  var lines = List<Text>()
  for i in 0..6 {
    lines.push("gearset single sun sun{i} 249 ring {shafts[i]} 250 carrier {shafts[i + 1]}")
    lines.push("clutch low{i} holds sun{i} 20000")
    lines.push("clutch high{i} joins sun{i} {shafts[i]} 20000")
  }

  lines + ["build"]
}

fn read_reply(client: net.Conn) -> Text {
  var reply = ""
  loop {
    reply.add((client.next() else panic("the server closed the connection")).utf8_lossy())
    last = reply.lines().last() else continue
    if not reply.ends_with("\n") { continue }
    if last.starts_with("ok") { return reply }
    if last.starts_with("error") or last.starts_with("refused") { panic("a command failed") }
  }
}

fn ask(client: net.Conn, line: Str) -> Text {
  client.add("{line}\n")
  read_reply(client)
}

fn connect_and_build(port: net.Port) -> net.Conn {
  client = net.connect("127.0.0.1", port)
  for line in largest_gearbox() { _ = ask(client, line) }
  client
}

const lowest_gear = "shift low0 low1 low2 low3 low4 low5"

fn check_largest_commands(port: net.Port) {
  client = connect_and_build(port)
  if ask(client, "chart").lines().size != 64 + 1 { panic("the chart should have 64 gears") }
  for line in ["motor 10000", "load 10000", lowest_gear] { _ = ask(client, line) }

  if not ask(client, "run 60000").contains("ok ratio={499.pow(6)}/{250.pow(6)} ") {
    panic("the lowest gear has the wrong ratio")
  }

  if ask(client, "trace").lines().size != 100 + 1 { panic("the trace should have 100 samples") }
}

// The last line is as long as a line can be, and its run goes on after the sending side has closed.
fn check_last_line(port: net.Port) {
  client = connect_and_build(port)
  client.add("run 60000".pad_end(1024))
  Net.shutdown(client)
  if not read_reply(client).starts_with("ok ratio=neutral ") { panic("the last line should run") }
  if client.next() is not none { panic("the connection should close after the last line") }
}

fn time_to_answer(client: net.Conn, line: Str) -> Duration {
  start = Clock.monotonic()
  _ = ask(client, line)
  Clock.monotonic() - start
}

// The two take turns, and the median of their ratios counts, so that a busy machine doesn't matter.
fn slowdown(client: net.Conn, fresh: net.Conn, line: Str) -> F64 {
  ratios = List.filled_by(301, _ => {
    time_to_answer(client, line).float_seconds() / time_to_answer(fresh, line).float_seconds()
  })

  ratios.sorted_by(ratio => ratio)[ratios.size / 2]
}

// In neutral, nothing is ruled out, so all 37 conditions are followed throughout.
fn check_long_session(port: net.Port) {
  client = connect_and_build(port)
  _ = ask(client, "run 60000")
  for _ in 0..20_000 { _ = ask(client, "run 1") }

  fresh = connect_and_build(port)
  for line in ["run 1", "diagnose"] {
    factor = slowdown(client, fresh, line)
    Console.line("{line} takes {factor.to_fixed(2)} times as long as in a new session")
    if factor > 1.5 { panic("a command gets slower with the session") }
  }

  if ask(client, "diagnose").count("wear=light,medium,heavy") != 12 {
    panic("every wear should still be a suspect")
  }
}

fn check_many_callers(port: net.Port) {
  clients = List.filled_by(50, _ => connect_and_build(port))
  for client in clients { _ = ask(client, "motor 2000") }
  for client in clients { client.add("{lowest_gear}\n") }
  replies = clients.map(client => read_reply(client))
  if not replies.all(reply => reply == replies[0] and reply.contains("engaged")) {
    panic("the same shift should engage in the same way for every caller")
  }
}

// A test has the most to do when the last clutch is the worn one.
fn check_largest_test(port: net.Port, oil_c: Int) {
  client = connect_and_build(port)
  for line in ["wear high5 heavy", "oil {oil_c}"] { _ = ask(client, line) }
  start = Clock.monotonic()
  reply = ask(client, "test 10000 10000")
  Console.line("testing the largest gearbox at {oil_c} C takes {Clock.monotonic() - start}")
  if reply.count("suspect") != 1 or not reply.contains("suspect clutch=high5 wear=heavy\n") {
    panic("the test should name the worn clutch")
  }
}

// `low5` slips until it's overheated, and the oil is then too hot to cool it.
fn check_largest_cooling(port: net.Port) {
  client = connect_and_build(port)
  for line in ["motor 10000", "load 10000", "{lowest_gear}=100", "run 60000", "motor 0", "shift"] {
    _ = ask(client, line)
  }

  for line in ["oil 150", "wear low5 light"] { _ = ask(client, line) }
  start = Clock.monotonic()
  reply = ask(client, "test 10000 10000")
  Console.line("cooling and testing the largest gearbox takes {Clock.monotonic() - start}")
  if not reply.contains("step oil 80\n") { panic("the test should turn the oil down") }
  if reply.count("suspect") != 1 or not reply.contains("suspect clutch=low5 wear=light\n") {
    panic("the test should name the clutch that had to cool")
  }
}

fn check_test_time(port: net.Port) {
  client = net.connect("127.0.0.1", port)
  for line in "{eight_speed}build\nwear E heavy".lines() {
    if not line.starts_with("#") { _ = ask(client, line) }
  }

  if time_to_answer(client, "test") > 2s { panic("testing the eight-speed is too slow") }
}

fn main() {
  program = Env.get("PROGRAM") else panic("PROGRAM isn't set")
  port = settings.port("PORT") else panic("PORT isn't set")
  command = exec.any_program(program, ["--listen", "127.0.0.1:{port}"])
  :started(server) = exec.start(command, exec.Start { output: :pipe, error: :inherit })
    else panic("the server didn't start")
  if Exec.stream(server, :output)?.next() is none { panic("the server didn't start") }

  check_largest_commands(port)
  check_last_line(port)
  check_long_session(port)
  check_many_callers(port)
  for oil_c in [0, 80, 150] { check_largest_test(port, oil_c) }
  check_largest_cooling(port)
  check_test_time(port)

  // On Windows, :term is a kill.
  stopped = exec.stop(server, :term, 10s)
  if stopped is not :exited(0) and Process.system() is not :windows {
    panic("the server didn't stop cleanly")
  }
}
