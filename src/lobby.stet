// The start of a connection, until its client has created a character or logged in as one.
import error
import net
import server/account
import server/credentials
import server/listener
import server/rules
import server/saved_state
import ./backpressure
import ./deadline { Deadline }
import ./memory
import ./names { Name }
import ./pace
import ./protocol
import ./refusal { Refusal }
import ./stage
import ./state { database, Character, State }

pub const took_too_long = "BYE You took too long to log in.\n"

// Returns the character that the client may play, or none if the connection should close.
pub fn sign_in(edit connection: listener.Connection, deadline: Deadline) -> Name? {
  // A client only gets a character that it has just created, or whose password it has given.
  claim if succeeds and result is some(name) {
    create(name: name) returned _ or check_password(name: name) returned _
  }

  // Each of these waits for the client, so none is made without the deadline.
  claim never uses listener.Connection.read_line except [Deadline.read_line]
  claim never uses listener.Connection.send except [Deadline.send]

  deadline.send(edit connection, "HELLO This is the Old World. Try: help\n")
  loop {
    {
      line = deadline.read_line(edit connection, protocol.max_line_size) catch reason {
        if reason is :too_long { fail Refusal.too_long }
        if reason is :idle { deadline.send(edit connection, took_too_long) }
        if reason is :idle | :closed { return none }
        fail reason
      }

      match protocol.parse_lobby_command(line) else continue {
        :create(name, native, password) => {
          create(name, native, password, Net.peer_key(connection.socket))
          return name
        }
        :login(name, password) => {
          check_password(connection, name, password)
          pace.allow_login(name)
          backpressure.drop_stalled_if_backed_up()
          if not backpressure.can_queue_event() { fail Refusal.try_later }

          return name
        }
        :help =>
          deadline.send(edit connection, "{protocol.lobby_help}{stage.world().tongues_line()}OK\n")
        :quit => {
          deadline.send(edit connection, "BYE Farewell.\n")
          return none
        }
      }
    } catch Refusal(refusal) {
      deadline.send(edit connection, refusal.line())

      // This client may be guessing passwords, or speaking some other protocol.
      if refusal is :wrong_password | :unknown | :bad_text | :too_long { return none }
    }
  }
}

fn create(name: Name, native: Str, password: Str, peer: net.PeerKey?) {
  claim if succeeds {
    State.add_character(name: name) returned _ and saved_state.Database.change returned _
  }

  if not stage.world().has_tongue(native) { fail Refusal.no_tongue }
  if not memory.is_under_character_threshold(stage.count_sessions()) { fail Refusal.full }

  // A newcomer's mistakes are found before their address is charged for a character.
  if database.state().characters.has(name) { fail Refusal.name_taken }
  pace.check_new_character(peer)
  password_hash = account.check_and_hash(password, account.PasswordRules {}) catch e {
    fail if e.status == 400 { Refusal.weak_password } else { Refusal.try_later }
  }

  pace.allow_new_character(peer)
  character = Character { password_hash, native }
  database.change(
    rules.no_caller(),
    (state, _) => state.add_character(name, character),
  ) catch error.Error(e) {
    Log.line("can't save a new character: {e}")
    fail if e.had_no_effect() { Refusal.try_later } else { Refusal.unconfirmed }
  }
}

fn check_password(connection: listener.Connection, name: Name, password: Str) {
  claim if succeeds { account.authenticate_conn returned :known(_) }
  claim before login_of(asked) { asked == name }
  claim before credentials.wrap_password(given_name, given) {
    given_name == name and given == password
  }

  attempt = credentials.wrap_password(name, password)
  match account.authenticate_conn(connection.socket, attempt, _ => login_of(name)) {
    :known(_) => {}
    :unknown | :bad | :expired | :bad_with_reason(_) => fail Refusal.wrong_password
    :down | :failed(_) => fail Refusal.try_later
  }
}

// Returns the name, the password's hash and the role, which is 0 for everyone.
fn login_of(name: Name) -> (Text, Text, Int)? {
  claim if result is some((_, hash, _)) {
    any saved_state.Database<State>.state returned saved {
      saved.characters.row(name)?.password_hash == hash
    }
  }

  character = try database.state().characters.get(name)
  (name, character.password_hash, 0)
}
