// old-world --listen HOST:PORT --map FILE [--data DIR] [--cert FILE --key FILE]
//
// A chat server in which speech travels through rooms and doors. README.md has the protocol.
import cli
import net
import settings
import system
import tasks
import tls
import server/account
import server/listener
import server/rules
import server/saved_state
import ./commands
import ./encryption
import ./memory
import ./speech
import ./stage
import ./state { ChangedTongue, database }
import ./talk
import ./teaching
import ./world { World }

// No other path teaches a word, hands out a remark or plays a character, so the claims on these
// functions cover the whole server.
claim never uses state.State.count_hearing except [teaching.teach]
claim never uses state.State.respell except [respell_old_words]
claim never uses teaching.teach except [speech.speak]
claim never uses speech.speak except [commands.run]
claim never uses commands.run except [talk.handle_connection]
claim never uses stage.Stage.enter except [talk.handle_connection]

data Options is cli.Cli {
  listen: net.Address,  // where players connect
  map: cli.File,        // the rooms and passages, in JSON
  data: cli.File?,      // the folder that holds the characters (data by default)
  cert: cli.File?,      // a certificate chain in PEM, with which the server speaks only TLS
  key: cli.File?,       // that certificate's private key, in PEM
}

fn load_world(file: Path) -> World {
  // allow(mass-assignment): the map is the operator's, who chooses every field of a Tongue.
  World.from_map(settings.json_file<world.MapFile>(file)) catch world.BadMap(e) {
    fail settings.invalid("--map", "{e}")
  }
}

fn pin_tongues(old_world: World) {
  database.change(rules.no_caller(), (state, _) => {
    for _, tongue in old_world.tongues { state.pin_tongue(tongue) }
  }) catch ChangedTongue(changed) {
    fail settings.invalid(
      "--map",
      "players already know {changed.name}, so its sounds can't change",
    )
  }
}

// Each batch is saved whole, so after a crash this carries on where it was.
fn respell_old_words() {
  var after: state.WordOf? = none
  loop {
    batch = database.state().old_spellings(after, 1_000)
    after = batch.last() else return
    database.change(rules.no_caller(), (saved, tx) => {
      tx.allow_when_full()
      saved.respell(batch)
    })
  }
}

fn serve(address: net.Address, identity: tls.Identity?) {
  claim before talk.handle_connection(_, given) { (given is none) == (identity is none) }

  has_listened = listener.serve(
    address.host,
    address.port,
    talk.options,
    port => Console.line("listening on {address.line_with_port(port)}"),
    connection => talk.handle_connection(edit connection, identity),
    (socket, reason) => {
      claim before Net.write(_, _) { identity is none or Tls.agreed returned some(_) }

      talk.send_goodbye(socket, reason, identity)
    },
  )
  if not has_listened { tasks.quit(1) }
}

// The exit code is 2 for a bad option or map, 3 if the data is in use, 4 if it's damaged, and 1 for
// any other failure.
fn main() {
  system.private_file_modes()  // so that this machine's other users can't read what it saves
  options = cli.read<Options>("old-world")
  old_world = load_world(options.map.path())
  identity = encryption.load_identity(options.cert, options.key)
  account.reserve_hash_memory()
  data: Path = options.data?.path() else "data"
  with memory.Reserved = memory.Ledger.new(),
      memory.Turns = memory.new_turns(),
      saved_state.Store = database.open_in(data, saved_state.Options {}),
      account.LoginCache = account.MemoryLoginCache.new(),
      stage.Live = stage.new(old_world) {
    pin_tongues(stage.world())
    respell_old_words()
    database.upkeep().run(() => serve(options.listen, identity))
  }
}
