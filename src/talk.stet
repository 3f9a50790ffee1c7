// Handles one connection: it reads each line, and sends the session's reply.
import net
import tasks
import server/listener
import ./command
import ./session { Session }

const max_line_size = 1024

// A stand is lost with its connection, and a person may be typing at it, or paging through replies.
const longest_pause = 30m

pub const options: listener.Options = listener.Options {
  idle_timeout: longest_pause,
  read_timeout: longest_pause,
  write_timeout: longest_pause,
  shutdown_timeout: 4s,
  files_per_connection: 0,
  memory_per_connection: 512 << 10,
  limits: tasks.Limits { cpu: :per_slice(60s), memory: 16 << 20 },
}

// A bad line doesn't close the connection, since a typo would then cost the caller their stand. A
// client that speaks some other protocol can only reach a stand of its own.
pub fn handle_connection(edit connection: listener.Connection) {
  var session = Session()
  loop {
    connection.mark_idle()  // A shutdown doesn't wait for a connection that is between requests.
    line = next_line(edit connection).utf8_lossy()
    if command.is_quit(line) { return connection.send("ok\n") }
    connection.flush()  // Earlier replies shouldn't wait for a long run.
    connection.send(session.answer(line))
  }
}

// When the caller closes their side, what follows their last newline is a line too.
fn next_line(edit connection: listener.Connection) -> List<u8> {
  connection.read_line(max_line_size) catch :closed {
    // This fails with :closed again if nothing is left, or if the caller is a web browser.
    rest = connection.read_some(max_line_size + "\r\n".size)
    line = rest.strip_suffix("\r") else rest
    if line.size > max_line_size { fail listener.EndReason.too_long }
    line
  }
}

pub fn send_goodbye(socket: net.Conn, reason: listener.EndReason) {
  match reason {
    :full => _ = Net.write(socket, "error the server is full\n")
    :too_long => _ = Net.write(socket, "error a line can have at most {max_line_size} bytes\n")
    :draining | :idle | :stopped(_) | :closed | :aborted => {}
  }
}
