// These tests run the real main on a simulated network, disk and clock.
import tasks
import server/scenarios {
  checkpoint, count_writes_containing, power_loss, set_disk_fault, start, start_command,
  write_bytes,
}

import ./refusal { Refusal }
import ./samples

with scenarios

const password = "open sesame 42"

fn with_server(scene: fn()) {
  scenarios.run(
    main,
    settings: ["--listen", "127.0.0.1:8090", "--map", "map.json"],
    files: [("map.json", samples.inn_json)],
    scene,
  )
}

// Sends a line on the named connection, which stays open, and returns what arrives.
fn send(connection: Str, line: Str) -> Text {
  write_bytes(connection, "{line}\n", 5s).bytes().utf8_lossy()
}

fn receive(connection: Str) -> Text { write_bytes(connection, "", 200ms).bytes().utf8_lossy() }

// Opens the named connection, and returns the reply to its first line.
fn connect(connection: Str, line: Str) -> Text {
  _ = receive(connection)
  send(connection, line)
}

// ## Signing in

test "a character outlasts a power failure, and its password is never written down" {
  with_server(() => {
    since = checkpoint()
    expect receive("first").starts_with("HELLO ")
    expect send("first", "create ann {password}").ends_with("OK Welcome, Ann.\n")

    power_loss()
    start([])
    expect connect("second", "LOGIN ANN {password}").ends_with("OK Welcome, Ann.\n")
    expect count_writes_containing(password) == 0 and not since.was_logged(password)
  })
}

test "nobody else can log in as a character, or create it again" {
  with_server(() => {
    _ = connect("ann", "create ann {password}")
    expect connect("thief", "create Ann another password") == Refusal.name_taken.line()
    expect send("thief", "login ann another password") == Refusal.wrong_password.line()
    expect connect("stranger", "login bo {password}") == Refusal.wrong_password.line()
  })
}

test "a mistake in the lobby can be put right" {
  with_server(() => {
    expect connect("ann", "create ann") == Refusal.usage.line()
    expect send("ann", "create a1 {password}") == Refusal.bad_name.line()
    expect send("ann", "create ann short") == Refusal.weak_password.line()
    expect send("ann", "\nhelp").starts_with("HELP create ")
    expect send("ann", "quit") == "BYE Farewell.\n"
  })
}

test "a wrong password, or a line that isn't a command, closes the lobby" {
  with_server(() => {
    _ = receive("stranger")
    line = each("EHLO there", "login ann {password}", "help \u{1b}", "a".repeat(513))
    reply = write_bytes("stranger", "{line}\ncreate ann {password}\n", 5s)
    expect reply.bytes().starts_with("ERR ") and not reply.bytes().contains("OK")
    expect reply.is_closed()
  })
}

test "a character that can't be saved is refused" {
  with_server(() => {
    set_disk_fault(:full)
    expect connect("ann", "create ann {password}") == Refusal.try_later.line()
    set_disk_fault(:ok)
    expect send("ann", "create ann {password}").ends_with("OK Welcome, Ann.\n")
  })
}

test "when several clients create the same name at once, one gets it" {
  with_server(() => {
    replies = simulate(
      only: [],
      () => tasks.map_index(3, i => connect("client-{i}", "create ann {password} {i}")),
    )
    expect replies.count(reply => reply.ends_with("OK Welcome, Ann.\n")) == 1
    expect replies.count(reply => reply == Refusal.name_taken.line()) == 2
  })
}

// ## The map

test "a bad map stops the server, which says what's wrong" {
  map = samples.inn_json.replace(`"start": "hall"`, `"start": "moon"`)
  scenarios.run(main, autostart: false, files: [("map.json", map)], () => {
    since = checkpoint()
    server = start_command("--listen 127.0.0.1:8090 --map map.json")
    expect server.wait_for_exit(5s) == 2
    expect since.was_logged("moon")
  })
}
