// TLS, for a server that's given a certificate.
import cli
import net
import settings
import tasks
import tls
import server/listener
import ./deadline { Deadline }

// Returns none for a plain server.
pub fn load_identity(cert: cli.File?, key: cli.File?) -> tls.Identity? {
  // Whatever is wrong with either option, the server doesn't fall back to plain text.
  claim if succeeds { (result is none) == (cert is none and key is none) }

  if cert is none and key is none { return none }
  cert_file =
    cert else fail settings.invalid("--cert", "it's missing, and a key needs its certificate")
  key_file =
    key else fail settings.invalid("--key", "it's missing, and a certificate needs its key")
  match Tls.load_identity(cert_file.path(), key_file.path()) {
    :ok(identity) => identity
    :refused(problem) => fail blame(problem, cert_file.path())
    :timed_out | :canceled | :malformed => fail NoAnswer {}
  }
}

// A LoadError doesn't say which file it's about, so this tries the certificates by themselves.
fn blame(problem: tls.LoadError, cert: Path) -> settings.Invalid {
  match Tls.load_trust(cert) {
    :refused(cert_problem) =>
      settings.invalid("--cert", describe(cert_problem, "a certificate chain"))
    else => settings.invalid("--key", describe(problem, "the first certificate's private key"))
  }
}

fn describe(problem: tls.LoadError, wanted: Literal) -> LogLine {
  match problem {
    :missing => "the file can't be read, because it doesn't exist"
    :path_not_allowed | :unreadable => "the file can't be read"
    :not_pem => "the file isn't {wanted} in PEM"
    :needs_password => "the key is protected by a password"
    :mismatch => "the key and the certificate don't match"
    :weak => "the key is too weak, or of a kind that isn't supported"
    :too_many => "the file is too large"
  }
}

pub fn secure(edit connection: listener.Connection, identity: tls.Identity, deadline: Deadline) {
  claim if succeeds { Tls.accept returned :secured }

  tasks.limit_waits(
    deadline.time_left(),
    () => connection.start_tls(socket => shake_hands(socket, identity)),
  )
}

fn shake_hands(socket: net.Conn, identity: tls.Identity) -> Bool {
  claim result == (Tls.accept returned :secured)

  // `accept` gives up for good after ten seconds, so it isn't called until the client has begun.
  while Tls.hello(socket) is :timed_out {}
  Tls.accept(socket, identity, [], none) is :secured
}
