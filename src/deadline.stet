// A client's five minutes to log in. Until it has, every wait for it goes by its Deadline. The
// server's own work on a command doesn't, so that's never cut short.
import tasks
import server/listener

pub const time_to_log_in = 5m

// How long a client whose time is up has to take a line that it's owed.
pub const last_line_timeout = 500ms

// The listener may wait this long to close, for a client that's still sending or reading.
const slowest_close = 3m

pub type Deadline { at: MonotonicTime }

pub fn Deadline.start() -> Deadline { Deadline { at: Clock.monotonic() + time_to_log_in } }

pub fn Deadline.time_left(self) -> Duration { @at - Clock.monotonic() }

// Fails with `:idle` once the time is up, even if a line has already arrived.
pub fn Deadline.read_line(self, edit connection: listener.Connection, max_size: Int) -> List<u8> {
  connection.mark_idle()
  if @time_left() <= 0s { fail listener.EndReason.idle }
  tasks.limit_waits(@time_left(), () => connection.read_line(max_size))
}

pub fn Deadline.send(self, edit connection: listener.Connection, text: Str) {
  tasks.limit_waits(max(@time_left(), last_line_timeout), () => {
    connection.send(text)
    connection.flush()
  })
}

// Call it before ending a connection by returning. If a slow close could outlast the deadline, it
// fails instead, and then the listener closes within half a second.
pub fn Deadline.close_in_time(self, edit connection: listener.Connection) {
  connection.mark_idle()
  if @time_left() < slowest_close { fail listener.EndReason.closed }
}
