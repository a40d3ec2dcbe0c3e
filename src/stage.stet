// Who is in the world now, where they are, and which doors are closed. None of this is saved.
import shared_state { SharedState, Table, Tx, Visitor }
import ./names { Id, Name }
import ./outboxes { Outboxes, Session }
import ./refusal { Refusal }
import ./sound { Arrival, Strength, Volume }
import ./tongues { Tongue }
import ./world { is_exit_of, Exit, PassageIndex, RoomIndex, World }

pub shared port Live = SharedState<Stage>

data Player {
  session: Session,
  room: RoomIndex,
  tongue: Text = tongues.common,
  listening_at: Exit? = none,  // a closed door of their room
}

pub type Stage {
  world: Frozen<World>,
  is_closed: Frozen<List<Bool>>,  // for each of the world's passages
  players: Table<Name, Player> = Table(),
  logins: Int = 0,  // how many there have been, which numbers their sessions
  pub outboxes: Outboxes = Outboxes.new(),
}
  // No two players share a session, so nobody is sent another's copy.
  claim every name: Name {
    every other: Name {
      if @players.get(name) is some(one) and @players.get(other) is some(two) and name != other {
        one.session != two.session
      }
    }
  }
  claim every name: Name {
    if @players.get(name) is some(player) { Int(player.session) <= @logins }
  }

  // Every player speaks one of the map's tongues, or the common one.
  claim every name: Name {
    if @players.get(name) is some(player) { @world.has_tongue(player.tongue) }
  }

  // A player is only ever listening at a closed door of the room that they're in, and nothing but
  // `listen` starts them. So they've stayed in that room, and the door has stayed closed.
  claim every name: Name {
    if @players.get(name) is some(player) and player.listening_at is some(door) {
      is_exit_of(@world.passages, player.room, door) and @is_closed.get(door.passage) == true
    }
  }
  claim every method except [listen] {
    every name: Name {
      if door_of(@players, name) is some(door) { door_of(old @players, name) == door }
    }
  }

fn Stage.visit_tables(edit self, edit visitor: Visitor) {
  @players.visit(edit visitor)
  @outboxes.visit_tables(edit visitor)
}

pub fn new(take map: World) -> SharedState<Stage> {
  is_closed = Frozen.of(map.passages.map(passage => passage.door?.closed else false))
  shared_state.new(Stage { world: Frozen.of(map), is_closed }, Stage.visit_tables)
}

pub fn world() -> Frozen<World> { shared_state.read(Live, stage => stage.world) }

pub fn count_sessions() -> Int {
  shared_state.read(Live, stage => stage.outboxes.count_sessions())
}

// ## Coming and going

// A second login takes over from the first, whose connection may have died without a word.
pub fn Stage.enter(edit self, edit tx: Tx, name: Name) -> Session {
  // A second login goes on listening at a door, and a new visit begins at none.
  claim every anyone: Name { door_of(@players, anyone) == door_of(old @players, anyone) }

  @logins += 1
  session = Session(@logins)
  @outboxes.open(session)
  if @players.get(name) is some(earlier) {
    @outboxes.close(edit tx, earlier.session, "BYE You've logged in from somewhere else.\n")
    @players.at_to_edit(name).session = session
  } else {
    @announce(edit tx, @world.start, "{name} appears.")
    @players.put(name, Player { session, room: @world.start })
  }

  @outboxes.send(edit tx, session, "{@look(name)}OK Welcome, {name}.\n")
  session
}

pub fn Stage.leave(edit self, edit tx: Tx, name: Name, session: Session, is_announced: Bool) {
  @outboxes.remove(session)
  player = copy @players.get(name) else return
  if player.session != session { return }
  @players.remove(name)
  if is_announced { @announce(edit tx, player.room, "{name} fades away.") }
}

// Tells everyone in a room what they see happen there.
fn Stage.announce(edit self, edit tx: Tx, room: RoomIndex, event: Str) {
  for name in @names_in(room) { @tell(edit tx, name, "EVENT {event}\n") }
}

// A player who has left is told nothing.
pub fn Stage.tell(edit self, edit tx: Tx, name: Name, text: Str) {
  // The text goes to that player's own session, once, and to no other.
  claim before Outboxes.send(_, _, session, sent) {
    (old @players).get(name) is some(player) and player.session == session and sent == text
  }

  claim Outboxes.send.calls.size == if (old @players).has(name) { 1 } else { 0 }
  claim identical(self, Stage { ..old self, outboxes: @outboxes })

  if @players.get(name) is some(player) { @outboxes.send(edit tx, player.session, text) }
}

fn Stage.names_in(self, room: RoomIndex) -> List<Name> {
  claim every name in result { @players.get(name)?.room == room }

  @players.keys_where((_, player) => player.room == room)
}

// ## Rooms

// Returns the lines that describe the player's room.
pub fn Stage.look(self, name: Name) -> Text {
  room = @players.at(name).room
  var lines = @world.rooms[room].line()
  for exit in @world.exits(room) {
    beyond = @world.rooms[exit.to]
    lines.add("EXIT {beyond.id}: {beyond.name}{@door_note(exit)}\n")
  }

  others = @names_in(room).filter(other => other != name).sorted()
  if not others.is_empty() { lines.add("HERE {others.join(", ")}\n") }
  lines
}

fn Stage.door_note(self, exit: Exit) -> Str {
  if @world.passages[exit.passage].door is none { return "" }
  if @is_closed[exit.passage] { " (door closed)" } else { " (door open)" }
}

pub fn Stage.go(edit self, edit tx: Tx, name: Name, destination: Str) {
  // Only the one who leaves stops listening.
  claim every anyone: Name {
    door_of(@players, anyone)
      == if succeeds and anyone == name { none } else { door_of(old @players, anyone) }
  }

  player = copy @players.at(name)
  exit = @world.find_exit(player.room, destination) else fail Refusal.no_exit
  if @is_closed[exit.passage] { fail Refusal.door_closed }

  // The player is in neither room while those in them are told.
  @players.remove(name)
  @announce(edit tx, player.room, "{name} leaves for {destination}.")
  @announce(edit tx, exit.to, "{name} arrives from {@world.rooms[player.room].id}.")
  @players.put(name, Player { ..player, room: exit.to, listening_at: none })
}

pub fn Stage.move_door(edit self, edit tx: Tx, name: Name, destination: Str, is_closing: Bool) {
  // Nobody stops listening at a door that's still closed.
  claim every anyone: Name {
    if door_of(old @players, anyone) is some(door) and @is_closed.get(door.passage) == true {
      door_of(@players, anyone) == door
    }
  }

  room = @players.at(name).room
  exit = @door_to(room, destination)
  if @is_closed[exit.passage] == is_closing {
    fail if is_closing { Refusal.door_closed } else { Refusal.door_open }
  }

  if not is_closing { @stop_listening_at(exit.passage) }
  @is_closed.edit_value(is_closed => { is_closed[exit.passage] = is_closing })
  verb = if is_closing { "closes" } else { "opens" }
  @announce(edit tx, room, "{name} {verb} the door to {destination}.")
  @announce(edit tx, exit.to, "The door to {@world.rooms[room].id} {verb}.")
}

pub fn Stage.listen(edit self, edit tx: Tx, name: Name, destination: Str) {
  // The player is now listening at the door that they named. Nothing else changes, for them or for
  // anyone, but what's waiting to be sent.
  claim if succeeds {
    door_of(@players, name) is some(door)
      and @world.rooms[door.to].id == destination
      and @players.get(name) == Player { ..(old @players).at(name), listening_at: door }
  }

  claim every other: Name {
    other == name or @players.get(other) == (old @players).get(other)
  }

  claim identical(self, Stage { ..old self, players: @players, outboxes: @outboxes })
  claim if fails { identical(self, old self) }

  // Only the others in that room are told.
  claim never uses Outboxes.send except [Stage.tell]
  claim before Stage.tell(_, _, told, _) {
    told != name and (old @players).get(told)?.room == (old @players).at(name).room
  }

  room = @players.at(name).room
  exit = @door_to(room, destination)
  if not @is_closed[exit.passage] { fail Refusal.door_open }

  @players.at_to_edit(name).listening_at = exit
  for other in @names_in(room) {
    if other != name {
      @tell(edit tx, other, "EVENT {name} listens at the door to {destination}.\n")
    }
  }
}

// Stops those on both sides of the door.
fn Stage.stop_listening_at(edit self, passage: PassageIndex) {
  claim identical(self, Stage { ..old self, players: @players })
  claim every name: Name {
    @players.get(name) == after_opening((old @players).get(name), passage)
  }

  names = @players.keys_where((_, player) => player.listening_at?.passage == passage)
  prove every name: Name {
    if door_of(@players, name)?.passage == passage { names.has(name) }
  }

  prove every name in names { door_of(@players, name)?.passage == passage }
  for at, name in names {
    invariant every other: Name {
      before = (old @players).get(other)
      now = @players.get(other)
      now == after_opening(before, passage) or (now == before and names[at..].has(other))
    }

    @players.at_to_edit(name).listening_at = none
    prove @players.get(name) == after_opening((old @players).get(name), passage)
  }
}

fn Stage.door_to(self, room: RoomIndex, destination: Str) -> Exit {
  exit = @world.find_exit(room, destination) else fail Refusal.no_exit
  if @world.passages[exit.passage].door is none { fail Refusal.no_door }
  exit
}

// ## Speaking

// Returns none for the common tongue.
pub fn Stage.tongue_of(self, name: Name) -> Tongue? {
  // An invented tongue is never taken for the common one, which would leave it undisguised.
  claim (result is none) == (@players.at(name).tongue == "common")
  claim if result is some(tongue) { tongue.name == @players.at(name).tongue }

  @world.tongues.get(@players.at(name).tongue)
}

pub fn Stage.is_speaking_invented(self, name: Name) -> Bool {
  @players.get(name) is some(player) and player.tongue != tongues.common
}

pub fn Stage.set_tongue(edit self, name: Name, tongue: Str) {
  if not @world.has_tongue(tongue) { fail Refusal.no_tongue }
  @players.at_to_edit(name).tongue = tongue
}

// `from` is the neighboring room that the sound comes from, or none in the speaker's own room.
pub data Listener { strength: Strength, from: Id? }

// Returns the other players that a remark would reach now.
pub fn Stage.audience(self, speaker: Name, volume: Volume) -> Map<Name, Listener> {
  spec source = @players.at(speaker).room
  spec arrivals = sound.spread(@world, @is_closed, source, volume.strength)

  // It has just the other players whose rooms the sound reaches, each as it arrives in their own,
  // or at the door that they're listening at.
  claim every name: Name {
    if name != speaker and @arrival_for(name, arrivals) is some(arrival) {
      result.get(name) is some(listener) and listener.matches(arrival, @world)
    } else {
      not result.has(name)
    }
  }

  // The audience learns from the remark, so it has nobody who can no longer be sent it.
  claim every name, _ in result {
    @players.get(name) is some(player) and @outboxes.is_open(player.session)
  }

  // Whatever route leads to another player, they hear at least as well as it allows.
  claim every name: Name {
    every route: List<Int> {
      if name != speaker
          and @players.get(name) is some(player)
          and @outboxes.is_open(player.session)
          and sound.follow(@world.passages, @is_closed, source, route) is some((room, loss))
          and room == player.room {
        (result.get(name)?.strength else 0) >= volume.strength - loss
      }
    }
  }

  @listeners(speaker, sound.spread(@world, @is_closed, @players.at(speaker).room, volume.strength))
}

fn Stage.listeners(self, speaker: Name, arrivals: [Arrival?]) -> Map<Name, Listener> {
  claim every name, listener in result {
    name != speaker
      and @arrival_for(name, arrivals) is some(arrival)
      and listener.matches(arrival, @world)
  }

  claim every name: Name {
    if name != speaker and @arrival_for(name, arrivals) is not none { result.has(name) }
  }

  var audience = Map<Name, Listener>()
  @players.each((name, player) => {
    if name != speaker
        and player.arrival(@world, arrivals) is some(arrival)
        and @outboxes.is_open(player.session) {
      audience[name] = listener_of(arrival, @world)
    }
  })

  audience
}

fn Player.arrival(self, map: World, arrivals: [Arrival?]) -> Arrival? {
  door = @listening_at else return arrivals[@room]
  sound.overhear(map, arrivals, @room, door)
}

fn listener_of(arrival: Arrival, map: World) -> Listener {
  claim result.matches(arrival, map)

  Listener { strength: arrival.strength, from: arrival.from.map(room => map.rooms[room].id) }
}

// ## Proofs

// Whether a remark reaches a player, how strongly and from where, doesn't depend on where anyone
// else is listening, even its speaker.
pub proof fn listening_helps_nobody_else(
  one: Stage,
  other: Stage,
  speaker: Name,
  volume: Volume,
  name: Name,
) {
  require identical(one.world, other.world), one.is_closed == other.is_closed
  require one.players.get(speaker)?.room == other.players.get(speaker)?.room
  require one.players.get(name) is some(player)
    and other.players.get(name) == player
    and one.outboxes.is_open(player.session) == other.outboxes.is_open(player.session)

  claim if one.audience(speaker, volume) returns first
      and other.audience(speaker, volume) returns second {
    first.get(name) == second.get(name)
  }
}

// ## Terms for claims

spec fn after_opening(found: Player?, passage: Int) -> Player? {
  player = try found
  if player.listening_at?.passage == passage {
    Player { ..player, listening_at: none }
  } else {
    player
  }
}

spec fn door_of(players: Table<Name, Player>, name: Name) -> Exit? {
  (try players.get(name)).listening_at
}

// Nothing reaches a player whose connection is ending with a farewell.
spec fn Stage.arrival_for(self, name: Name, arrivals: [Arrival?]) -> Arrival? {
  player = try @players.get(name)
  if not @outboxes.is_open(player.session) { return none }
  in_room = try arrivals.get(player.room)
  door = player.listening_at else return in_room
  if door.to >= arrivals.size or door.passage >= @world.passages.size { return none }
  sound.overhear(@world, arrivals, player.room, door)
}

spec fn Listener.matches(self, arrival: Arrival, map: World) -> Bool {
  @strength == arrival.strength and match arrival.from {
    some(room) => room < map.rooms.size and @from == map.rooms[room].id
    none => @from is none
  }
}
