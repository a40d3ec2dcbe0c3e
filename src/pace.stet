// Limits how fast one player can fill other players' screens, or the server's memory. A person who
// types never reaches these.
import net
import server/rate
import ./names { Name }
import ./refusal { Refusal }

const commands = rate.Rate { name: "commands", n: 3, per: 1s, burst: 30 }

// Others see each login. It has an allowance of its own, or a runaway client could use it all up,
// and couldn't be taken over.
const logins = rate.Rate { name: "logins", n: 3, per: 1s, burst: 30 }

// Each word of an invented tongue may add a row for every listener.
const foreign_words = rate.Rate { name: "foreign words", n: 2, per: 1s, burst: 1_000 }

const new_characters = rate.Rate { name: "new characters", n: 20, per: 1h }

pub fn allow_command(name: Name) { spend(commands, name, 1) }

pub fn allow_login(name: Name) { spend(logins, name, 1) }

pub fn allow_foreign_words(name: Name, count: Size) { spend(foreign_words, name, count) }

// An address that isn't public may be a proxy, with every player behind it.
pub fn allow_new_character(peer: net.PeerKey?) {
  if peer is some(key) and key.is_public { spend(new_characters, "{key.network}", 1) }
}

// Fails if `allow_new_character` would now, but spends nothing. It saves hashing a password in
// vain.
pub fn check_new_character(peer: net.PeerKey?) {
  if peer is some(key)
      and key.is_public
      and rate.remaining(new_characters, "{key.network}").n == 0 {
    fail Refusal.too_fast
  }
}

fn spend(limit: rate.Rate, key: Str, amount: Size) {
  if not rate.spend(limit, key, amount) { fail Refusal.too_fast }
}
