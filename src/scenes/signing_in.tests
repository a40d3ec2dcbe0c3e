// Creating a character, logging in, and keeping everyone else out of it.
import tasks
import server/scenarios {
  checkpoint, close, count_writes_containing, power_loss, set_disk_fault, start, wait, write_bytes,
}
import ../main { Wire, with_server }
import ../refusal { Refusal }
import ./helpers {
  begin_slow_remark, connect, crowd_name, finish_slow_remark, gold_disguised, join, meet_elf,
  password, Pause, receive, Repeats, send, send_from,
}

with scenarios

// ## Creating a character

test "a character outlasts a power failure, and its password is never written down" {
  with_server(() => {
    since = checkpoint()
    expect receive("first").starts_with("HELLO ")
    expect send("first", "create ann common {password}").ends_with("OK Welcome, Ann.\n")

    power_loss()
    start([])
    expect connect("second", "LOGIN ANN {password}").ends_with("OK Welcome, Ann.\n")
    expect count_writes_containing(password) == 0 and not since.was_logged(password)
  })
}

test "a mistake in the lobby can be put right" {
  with_server(() => {
    expect connect("ann", "create ann") == Refusal.usage.line()
    expect send("ann", "login ann") == Refusal.usage.line()
    expect send("ann", "create a1 common {password}") == Refusal.bad_name.line()
    expect send("ann", "create ann orcish {password}") == Refusal.no_tongue.line()
    expect send("ann", "create ann common short") == Refusal.weak_password.line()
    expect send("ann", "\nhelp").starts_with("HELP create ")
    expect send("ann", "quit") == "BYE Farewell.\n"
  })
}

test "a wrong password, or a line that isn't a command, closes the lobby" {
  with_server(() => {
    _ = receive("stranger")
    line = each("EHLO there", "login ann {password}", "help \u{1b}", "a".repeat(513))
    reply = write_bytes("stranger", "{line}\ncreate ann common {password}\n", 5s)
    expect reply.bytes().starts_with("ERR ") and not reply.bytes().contains("OK")
    expect reply.is_closed()
  })
}

test "a character that can't be saved is refused" {
  with_server(() => {
    set_disk_fault(:full)
    expect connect("ann", "create ann common {password}") == Refusal.try_later.line()
    set_disk_fault(:ok)
    expect send("ann", "create ann common {password}").ends_with("OK Welcome, Ann.\n")
  })
}

test "when several clients create the same name at once, one gets it" {
  with_server(() => {
    replies = simulate(
      only: [],
      () => tasks.map_index(3, i => connect("client-{i}", "create ann common {password} {i}")),
    )
    expect replies.count(reply => reply.ends_with("OK Welcome, Ann.\n")) == 1
    expect replies.count(reply => reply == Refusal.name_taken.line()) == 2
  })
}

test "a public address can create only so many characters" {
  with_server(each(Wire.all), () => {
    for number in 0..20 {
      expect send_from("8.8.8.8", "create {crowd_name(number)} common {password}").starts_with("OK")
    }

    expect send_from("8.8.8.8", "create ann common {password}") == Refusal.too_fast.line()
    expect send_from("8.8.4.4", "create ann common {password}") == "OK Welcome, Ann.\n"
    for number in 20..120 {
      expect send_from("127.0.0.1", "create {crowd_name(number)} common {password}")
        .starts_with("OK")
    }
  })
}

test "a newcomer who tries many names that are taken can still create a character" {
  with_server(() => {
    join("ann")
    for _ in 0..20 {
      expect send_from("8.8.8.8", "create ann common {password}") == Refusal.name_taken.line()
    }

    expect send_from("8.8.8.8", "create bo common {password}") == "OK Welcome, Bo.\n"
  })
}

type Mistake = taken_name | bad_name | unknown_tongue | weak_password
type Mistakes = List<Mistake> where it.size <= 30

test "whatever mistakes are made at an address, it can create just 20 characters" (
  mistakes: Mistakes,
) {
  with_server(() => {
    join("ann")
    for mistake in mistakes {
      (line, refusal) = match mistake {
        :taken_name => ("create ann common {password}", Refusal.name_taken)
        :bad_name => ("create b0 common {password}", Refusal.bad_name)
        :unknown_tongue => ("create bo orcish {password}", Refusal.no_tongue)
        :weak_password => ("create bo common short", Refusal.weak_password)
      }

      expect send_from("8.8.8.8", line) == refusal.line()
    }

    replies =
      tasks.map_index(25, i => send_from("8.8.8.8", "create {crowd_name(i)} common {password}"))
    expect replies.count(reply => reply.starts_with("OK Welcome")) == 20
    expect replies.count(reply => reply == Refusal.too_fast.line()) == 5
  })
}

// ## Passwords

test "nobody else can log in as a character, or create it again" {
  with_server(() => {
    _ = connect("ann", "create ann common {password}")
    expect connect("thief", "create Ann common another password") == Refusal.name_taken.line()
    expect send("thief", "login ann another password") == Refusal.wrong_password.line()
    expect connect("stranger", "login bo {password}") == Refusal.wrong_password.line()
  })
}

test "a password opens only its own character, even just after a login" {
  with_server(() => {
    _ = connect("ann", "create ann common {password}")
    _ = connect("bo", "create bo common another password")
    expect connect("ann's phone", "login ann {password}").ends_with("OK Welcome, Ann.\n")
    expect connect("bo's phone", "login bo another password").ends_with("OK Welcome, Bo.\n")

    guess = each("another password", password.upper_ascii(), "{password}0", "open")
    expect connect("thief", "login ann {guess}") == Refusal.wrong_password.line()
    expect send("ann's phone", "look").ends_with("OK\n")
  })
}

test "a flood of logins is refused" {
  with_server(() => {
    join("ann")
    replies = tasks.map_index(40, i => connect("client-{i}", "login ann {password}"))
    expect replies.count(reply => reply.contains("OK Welcome, Ann.")) == 30
    expect replies.count(reply => reply == Refusal.too_fast.line()) == 10
  })
}

table Neighbors | stranger: Str       | owner: Str {
  public        | "8.8.8.8"           | "8.8.8.9"
  private       | "192.168.0.2"       | "192.168.0.3"
  local         | "127.0.0.2"         | "127.0.0.1"
  version_6     | "2001:4860:4860::1" | "2001:4860:4861::1"
}

type Guessing = List<(Pause, Repeats)> where it.size <= 12

test "however a stranger guesses at a password, its owner can log in from another address" (
  rounds: Guessing,
  addresses: Neighbors,
  wire: Wire,
) {
  with_server(wire, () => {
    expect send_from("9.9.9.9", "create ann common {password}") == "OK Welcome, Ann.\n"
    for round, (pause, guesses) in rounds {
      wait(1s * pause)
      replies =
        tasks.map_index(guesses, i => send_from(addresses.stranger, "login ann guess {round} {i}"))
      expect replies.all(reply => reply.starts_with("ERR "))
    }

    expect send_from(addresses.owner, "login ann {password}") == "OK Welcome, Ann.\n"
  })
}

test "a stranger who guesses for half an hour doesn't use up the owner's tries" {
  addresses = each(Neighbors.all)
  with_server(:encrypted, () => {
    expect send_from("9.9.9.9", "create ann common {password}") == "OK Welcome, Ann.\n"
    for number in 0..1_200 {
      wait(1.5s)
      expect send_from(addresses.stranger, "login ann guess {number}").starts_with("ERR ")
    }

    expect send_from(addresses.owner, "login ann {password}") == "OK Welcome, Ann.\n"
  })
}

// ## A second login

test "a second login takes over the character where it stands" {
  with_server(() => {
    join("ann", ["yard"])
    join("bo", ["yard"])
    expect connect("phone", "login ann {password}").starts_with("ROOM yard: ")
    reply = write_bytes("ann", "", 1s)
    expect reply.bytes().ends_with("BYE You've logged in from somewhere else.\n")
    expect reply.is_closed()
    expect receive("bo") == ""

    close("phone")
    expect receive("bo") == "EVENT Ann fades away.\n"
  })
}

test "of several logins at once, one keeps the character" {
  with_server(() => {
    join("ann")
    replies = simulate(only: [], () => {
      tasks.map_index(3, i => connect("client-{i}", "login ann {password}") + receive("client-{i}"))
    })

    expect replies.all(reply => reply.contains("OK Welcome, Ann."))
    expect replies.count(reply => not reply.contains("BYE ")) == 1
  })
}

test "a connection that has been taken over can do nothing more, even with commands waiting" {
  with_server(() => {
    meet_elf()
    begin_slow_remark()
    _ = write_bytes("ann", "open cellar\nsay hide\n", 200ms)
    expect connect("phone", "login ann {password}").ends_with("OK Welcome, Ann.\n")
    has_quit = each(false, true)
    if has_quit { _ = send("phone", "quit") }
    finish_slow_remark()

    expect receive("ann") == "BYE You've logged in from somewhere else.\n"
    expect receive("bo") == (if has_quit { "EVENT Ann fades away.\n" } else { "" }) + gold_disguised
  })
}

test "a second login takes over from a connection that's flooding the server" {
  with_server(() => {
    join("ann")
    _ = receive("phone")
    expect send("ann", "look\n".repeat(40)).ends_with(Refusal.too_fast.line())
    expect send("phone", "login ann {password}").ends_with("OK Welcome, Ann.\n")
  })
}

table Habit  | lines: Str {
  looking    | "look\n"
  pacing     | "go yard\ngo hall\n"
  talking    | "say hello\n"
  babbling   | "speak elvish\nsay a b c d e f g h i j k l m n o p q r s t u v w x y z\n"
  blundering | "dance\ngo moor\n"
  rambling   | "say and so on, and "
}

type Habits = List<(Habit, Repeats)> where it.size <= 4

test "whatever a connection has been sending, the right password takes over from it" (
  habits: Habits,
) {
  with_server(() => {
    join("ann", native: "elvish")
    _ = receive("phone")
    _ = write_bytes(
      "ann",
      habits.map(((habit, times)) => habit.lines.repeat(times)).join(""),
      100ms,
    )
    expect send("phone", "login ann {password}").ends_with("OK Welcome, Ann.\n")
    expect receive("ann").ends_with("BYE You've logged in from somewhere else.\n")
  })
}
