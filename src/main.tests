// Runs the real main on a simulated network, disk and clock, and tests how it starts and stops. The
// tests in scenes/ use `with_server` too, with a file for each topic.
import server/scenarios {
  checkpoint, connect_to, send_sigterm, start, start_command, wait, write_file,
}
import ./refusal { Refusal }
import ./samples
import ./scenes/helpers {
  connect, discard_lines, join, log_in_again, password, receive, send, with_ann_and_bo,
}

with scenarios

// A simulated handshake sends nothing and reads no files, so test/nothing_goes_unencrypted.py has
// the real ones.
pub table Wire | options: Str {
  plain        | ""
  encrypted    | "--cert cert.pem --key key.pem"
}

pub const harrowgate: [u8] = embed "../maps/harrowgate.json"

pub fn with_server(wire: Wire = :plain, map: [u8] = samples.inn_json, scene: fn()) {
  options = "--listen 127.0.0.1:8090 --map map.json {wire.options}"
  scenarios.run(main, settings: options.words().list(), files: [("map.json", map)], scene)
}

// ## Starting and stopping

test "a second server can't use the same data folder, but can use another" {
  with_ann_and_bo(() => {
    options = "--listen 127.0.0.1:4000 --map map.json"
    expect start_command(options).wait_for_exit(1m) == 3
    expect send("bo", "look").ends_with("HERE Ann\nOK\n")

    other = start_command("{options} --data other")
    expect other.wait_for_exit(5s) is none
    connect_to("other bo", 4000)
    expect connect("other bo", "create bo dwarvish {password}").ends_with("OK Welcome, Bo.\n")
  })
}

test "players are told of a shutdown, which doesn't wait for them" {
  with_server(each(Wire.all), () => {
    join("ann")
    since = checkpoint()
    send_sigterm()
    expect since.exit_codes() == [0]
    expect checkpoint().at - since.at < 1_000
    expect receive("ann") == "BYE The server is shutting down.\n"
  })
}

// ## The map

test "a bad map stops the server, which says what's wrong" {
  map = samples.inn_json.replace(`"start": "hall"`, `"start": "moon"`)
  scenarios.run(main, autostart: false, files: [("map.json", map)], () => {
    since = checkpoint()
    server = start_command("--listen 127.0.0.1:8090 --map map.json")
    expect server.wait_for_exit(5s) == 2
    expect since.was_logged("moon")
  })
}

test "a map can gain a tongue, but can't change the sounds of one that players know" {
  files = [
    ("map.json", samples.inn_json.bytes),
    ("renamed.json", samples.inn_json.replace("goblin", "orcish").bytes),
    ("changed.json", samples.inn_json.replace(`"sn"`, `"sk"`).bytes),
  ]
  scenarios.run(main, autostart: false, files: files, () => {
    for map in ["map.json", "renamed.json"] {
      server = start_command("--listen 127.0.0.1:8090 --map {map}")
      wait(1s)
      server.signal(:term)
      expect server.wait_for_exit(5s) == 0
    }

    since = checkpoint()
    expect start_command("--listen 127.0.0.1:8090 --map changed.json").wait_for_exit(5s) == 2
    expect since.was_logged("goblin")
  })
}

test "a map can lose a tongue, and its words are still known when it comes back" {
  with_ann_and_bo(() => {
    _ = send("ann", "speak elvish\n" + "say gold\n".repeat(5))
    restart_on(harrowgate.replace("elvish", "orcish"))
    expect send("ann", "speak elvish") == Refusal.no_tongue.line()
    expect send("bo", "words elvish") == Refusal.no_tongue.line()

    restart_on(harrowgate)
    expect send("bo", "words elvish") == "WORD In elvish, ciamomawen means gold.\nOK\n"
    expect send("ann", "words elvish") == "OK You know every word of elvish.\n"
  })
}

// Restarts the server on that map, and logs Ann and Bo in again.
fn restart_on(map: [u8]) {
  write_file("map.json", map)
  start([])
  for name in ["ann", "bo"] { _ = log_in_again(name) }
  discard_lines(["ann"])
}
