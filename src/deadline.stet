// A client's five minutes to log in. Until it has, every wait for it goes by its Deadline. The
// server's own work on a command doesn't, so that's never cut short.
import net
import tasks
import server/listener

pub const time_to_log_in = 5m

// How long a client whose time is up has to take a line that it's owed.
const grace = 250ms

// The listener may wait this long to close, for a client that's still sending.
const slowest_close = 8s

pub type Deadline { at: MonotonicTime }

pub fn Deadline.start() -> Deadline { Deadline { at: Clock.monotonic() + time_to_log_in } }

pub fn Deadline.time_left(self) -> Duration { @at - Clock.monotonic() }

// Fails with `:idle` once the time is up, even if a line has already arrived.
pub fn Deadline.read_line(self, edit connection: listener.Connection, max_size: Int) -> List<u8> {
  connection.mark_idle()
  if @time_left() <= 0s { fail listener.EndReason.idle }
  tasks.limit_waits(@time_left(), () => connection.read_line(max_size))
}

pub fn Deadline.send(self, edit connection: listener.Connection, text: Str) {
  tasks.limit_waits(max(@time_left(), grace), () => {
    connection.send(text)
    connection.flush()
  })
}

// Call it before ending a connection by returning. Where the listener's usual way of closing could
// outlast the deadline, this fails with a reason for which it's quicker.
pub fn Deadline.close_in_time(self, edit connection: listener.Connection) {
  tasks.limit_waits(max(@time_left(), grace), () => {
    while is_behind(connection.socket) and tasks.sleep(50ms) is :woke {}
  })

  if is_behind(connection.socket) { fail listener.EndReason.aborted }
  connection.mark_idle()
  if @time_left() < slowest_close { fail listener.EndReason.closed }
}

// Unless it's reset, an encrypted connection stays open while its client has more to receive.
fn is_behind(socket: net.Conn) -> Bool {
  Tls.agreed(socket) is not none
    and Net.unacked_bytes(socket) > 0
    and Net.peek(socket) is not :broken
}
