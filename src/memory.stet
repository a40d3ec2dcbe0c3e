// Keeps memory free for talk. The stage can't grow once three quarters of it is in use, and what's
// learned is never freed, so a lesson reserves its memory before it's saved.
import runtime
import semaphore
import serving
import tasks
import server/config

const page_size = 4_096
const min_piece_size = 4 << 10
const max_piece_size = 32 << 10

// What the longest remark holds, with its words and a full house of listeners.
const memory_per_turn = 350_000

pub shared port Reserved = Ledger { margin, total, add, remove }

pub type Ledger {
  for_store: Int,
  amounts: Map<Int, Int> = Map(),  // the bytes that are reserved, by each reservation's id
  last_id: Int = 0,
}

// Call it before the data is loaded. A busy store briefly uses up to a tenth more than it holds, so
// this sets aside an eighth of all that it could hold.
pub fn Ledger.new() -> Ledger {
  var free = 0
  for bit in reverse 0..48 {
    if config.has_memory_for_growth(free + (1 << bit)) { free += 1 << bit }
  }

  Ledger { for_store: free / 8 }
}

fn Ledger.margin(self) -> Int { @for_store }

fn Ledger.total(self) -> Int { @amounts.values().sum() }

fn Ledger.add(edit self, bytes: Int) -> Reservation {
  @last_id += 1
  @amounts[@last_id] = bytes
  Reservation { id: @last_id }
}

fn Ledger.remove(edit self, id: Int) { @amounts.swap_remove(id) }

pub unique type Reservation { id: Int } cleanup release(id)

// A command that waits, for the disk or for a search, holds its memory meanwhile. It takes one of
// these turns, so that a crowd of them waits in line with nothing but what they typed.
pub shared port Turns = semaphore.Semaphore

// The turns share a third of the margin.
pub fn new_turns() -> semaphore.Semaphore {
  semaphore.Semaphore.new(max(Reserved.margin() / 3 / memory_per_turn, 1))
}

// How much of its output a connection takes at once. Large pieces are quicker to send, but those of
// a full house have to fit in a thirty-second of the memory.
pub fn piece_size() -> Int {
  limit = runtime.read(:memory_limit) else return min_piece_size
  (limit / 32 / 1_000).clamp(min_piece_size, max_piece_size)
}

const released = tasks.Notify.new()

fn release(id: Int) {
  Reserved.remove(id)
  released.wake_all()
}

// Whether there's memory for that many more bytes, besides those that are reserved.
pub fn has_room(bytes: Int = 0) -> Bool {
  config.has_memory_for_growth(Reserved.margin() + Reserved.total() + bytes)
}

// A connection holds memory for as long as it lasts, so newcomers leave enough of it for talk.
pub fn has_room_for_newcomer() -> Bool { not serving.lasts_past(68, 0) }

// A character is never freed, so characters stop well before they'd keep every newcomer out. That
// goes by what would be left if the players went, each of whom holds at least two pages.
pub fn has_room_for_character(players: Int) -> Bool {
  config.has_memory_for_growth() and not serving.lasts_past(65, -2 * players)
}

// Whether a task can make that many bytes and add them to the stage, right now. There's some to
// spare even when memory is short, and this stops a little before the runtime would.
pub fn can_spare(bytes: Int) -> Bool {
  not serving.lasts_past(73, bytes.ceil_div(page_size)) and task_may_hold(bytes, besides: bytes)
}

// All the memory that's in use counts here, and not only what lasts.
fn task_may_hold(bytes: Int, besides: Int) -> Bool {
  limit = runtime.read(:memory_limit) else return true
  used = runtime.read(:memory) else return true
  bytes <= serving.may_hold(used + besides, limit)
}

// Reserves the `peak` bytes that a save uses while it's under way, of which `kept` stay in use.
// Returns none if memory is short, or would be with those. Other saves soon give back most of
// theirs, so it waits for them first.
pub fn reserve(peak: Int, kept: Int) -> Reservation? {
  claim if result is none {
    last config.has_memory_for_growth returned false or last task_may_hold returned false
  }

  _ = released.wait_until(forever, () => Reserved.total() == 0 or can_save(peak, kept))
  if can_save(peak, kept) { Reserved.add(peak) } else { none }
}

fn can_save(peak: Int, kept: Int) -> Bool {
  has_room(kept) and task_may_hold(peak, besides: Reserved.total())
}
