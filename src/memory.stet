// Keeps memory free for talk. As the memory that lasts grows, the server gives things up in this
// order, so that those who are playing can go on talking for longest:
//
//     about 60% of the limit   memory is short: lessons stop, and little output may wait
//     character_percent        characters can't be created
//     connection_percent       new connections are turned away
//     output_percent           nothing is added to an outbox
//     runtime_percent          the runtime panics in any change that adds to the stage
//
// The first and the last depend on Stet's runtime, as does `serving.may_hold`. So after upgrading
// Stet, check that they still hold, by running the scripts in test/ and slow/.
import runtime
import semaphore
import serving
import tasks
import server/config

const character_percent = 65
const connection_percent = 68
const output_percent = 73
const runtime_percent = 75

// They have to stay in this order. Otherwise characters, which are never freed, could keep everyone
// from connecting, connections could keep everyone from talking, or output could cause a panic.
claim character_percent < connection_percent < output_percent < runtime_percent

const page_size = 4_096
const min_pages_per_player = 2

// ## Thresholds

// Whether memory is short, or would be with that many more bytes. What's reserved counts as used.
pub fn is_short(adding: Int = 0) -> Bool {
  not config.has_memory_for_growth(Reserved.margin() + Reserved.total() + adding)
}

// This goes by what would be in use if the players went.
pub fn is_under_character_threshold(players: Int) -> Bool {
  config.has_memory_for_growth()
    and not serving.lasts_past(character_percent, -min_pages_per_player * players)
}

pub fn is_under_connection_threshold() -> Bool { not serving.lasts_past(connection_percent, 0) }

// Whether a task can make that many bytes and add them to the stage, right now. It holds them
// twice meanwhile: in its own heap, and in the stage.
pub fn is_under_output_threshold(adding: Int) -> Bool {
  not serving.lasts_past(output_percent, adding.ceil_div(page_size))
    and runtime_lets_task_hold(adding, besides: adding)
}

// The runtime stops a task that holds too much of what's free. All the memory that's in use counts
// here, and not only what lasts.
fn runtime_lets_task_hold(bytes: Int, besides: Int) -> Bool {
  limit = runtime.read(:memory_limit) else return true
  used = runtime.read(:memory) else return true
  bytes <= serving.may_hold(used + besides, limit)
}

// ## Reserving memory for a save
//
// What's learned is never freed, so a lesson reserves its memory before it's saved.

pub shared port Reserved = Ledger { margin, total, add, remove }

pub type Ledger {
  for_store: Int,
  amounts: Map<Int, Int> = Map(),  // the bytes that are reserved, by each reservation's id
  last_id: Int = 0,
}

// Call it before the data is loaded. A busy store briefly uses up to a tenth more than it holds, so
// this sets aside an eighth of all that it could hold.
pub fn Ledger.new() -> Ledger {
  var free = 0
  for bit in reverse 0..48 {
    if config.has_memory_for_growth(free + (1 << bit)) { free += 1 << bit }
  }

  Ledger { for_store: free / 8 }
}

fn Ledger.margin(self) -> Int { @for_store }

fn Ledger.total(self) -> Int { @amounts.values().sum() }

fn Ledger.add(edit self, bytes: Int) -> Reservation {
  @last_id += 1
  @amounts[@last_id] = bytes
  Reservation { id: @last_id }
}

fn Ledger.remove(edit self, id: Int) { @amounts.swap_remove(id) }

pub unique type Reservation { id: Int } cleanup release(id)

const released = tasks.Notify.new()

fn release(id: Int) {
  Reserved.remove(id)
  released.wake_all()
}

// Reserves the `peak` bytes that a save uses while it's under way, of which `kept` stay in use.
// Returns none if memory is short, or would be with those. Other saves soon give back most of
// theirs, so it waits for them first.
pub fn reserve(peak: Int, kept: Int) -> Reservation? {
  claim if result is none {
    last config.has_memory_for_growth returned false or last runtime_lets_task_hold returned false
  }

  _ = released.wait_until(forever, () => Reserved.total() == 0 or can_reserve(peak, kept))
  if can_reserve(peak, kept) { Reserved.add(peak) } else { none }
}

fn can_reserve(peak: Int, kept: Int) -> Bool {
  not is_short(adding: kept) and runtime_lets_task_hold(peak, besides: Reserved.total())
}

// ## What each connection may hold

// What the longest remark holds, with its words and a full house of listeners.
const memory_per_turn = 350_000

// A command that waits, for the disk or for a search, holds its memory meanwhile. It takes one of
// these turns, so that a crowd of them waits in line with nothing but what they typed.
pub shared port Turns = semaphore.Semaphore

// The turns share a third of the margin.
pub fn new_turns() -> semaphore.Semaphore {
  semaphore.Semaphore.new(max(Reserved.margin() / 3 / memory_per_turn, 1))
}

const min_piece_size = 4 << 10
const max_piece_size = 32 << 10

// How much of its output a connection takes at once. Large pieces are quicker to send, but those of
// a full house have to fit in a thirty-second of the memory.
pub fn piece_size() -> Int {
  limit = runtime.read(:memory_limit) else return min_piece_size
  (limit / 32 / 1_000).clamp(min_piece_size, max_piece_size)
}
