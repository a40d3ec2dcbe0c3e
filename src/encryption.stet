// TLS, for a server that's given a certificate.
import cli
import net
import settings
import tasks
import tls
import server/config
import server/listener
import ./deadline { Deadline }

// Returns none for a plain server.
pub fn load_identity(cert: cli.File?, key: cli.File?) -> tls.Identity? {
  if cert is none and key is none { return none }
  cert_file =
    cert else fail settings.invalid("--cert", "it's missing, and a key needs its certificate")
  key_file =
    key else fail settings.invalid("--key", "it's missing, and a certificate needs its key")
  config.load_identity(cert_file.path(), key_file.path())
}

pub fn secure(edit connection: listener.Connection, identity: tls.Identity, deadline: Deadline) {
  tasks.limit_waits(
    deadline.time_left(),
    () => connection.start_tls(socket => shake_hands(socket, identity)),
  )
}

fn shake_hands(socket: net.Conn, identity: tls.Identity) -> Bool {
  // `accept` gives up for good after ten seconds, so it isn't called until the client has begun.
  while Tls.hello(socket) is :timed_out {}
  Tls.accept(socket, identity, [], none) is :secured
}
