#!/usr/bin/env python3
"""Draws bursts of every kind of command from a full house, on the built server with little memory.
It does that while the memory is free, and again once it has filled and a crowd has come in on top.
Each command must be answered, nobody may be cut off, and a remark is heard by all or by nobody."""
import asyncio
import random

from harness import LONG_SOUNDS, LONG_WORD, PATIENT, fill_memory, new_words, play
from player import PASSWORD, take_heard

rng = random.Random(1)

# For each kind of command: who sends it, how many of them, and how to make its line.
KINDS = {
    "short words": ("elves", 40, lambda: "say" + " a" * 250),
    "new words": ("elves", 15, lambda: f"say {new_words(40)}"),
    "a long word": ("elves", 50, lambda: f"say {new_words(1, size=500)}"),
    "long sounds": ("dwarves", 100, lambda: f"say {LONG_SOUNDS}"),
    "brackets": ("dwarves", 100, lambda: f"shout [{LONG_WORD}]"),
    "listen": ("dwarves", 200, lambda: "listen temple"),
    "look": ("dwarves", 900, lambda: "look"),
    "help": ("dwarves", 900, lambda: "help"),
    "words": ("dwarves", 900, lambda: "words elvish"),
    "sounds": ("dwarves", 900, lambda: "sounds elvish"),
}


async def burst(server, house, kinds):
    idle = {group: rng.sample(players, len(players)) for group, players in house.items()}
    senders, lines = [], []
    for group, count, make_line in sorted(map(KINDS.get, kinds), key=lambda kind: kind[1]):
        chosen, idle[group] = idle[group][:count], idle[group][count:]
        senders += chosen
        lines += [make_line() for _ in chosen]

    everyone = house["elves"] + house["dwarves"]
    await take_heard(everyone)
    speakers = {
        sender.name
        for sender, line, is_accepted in zip(senders, lines, await server.burst(senders, lines))
        if is_accepted and line.startswith(("say", "shout"))
    }
    for player, sent in zip(everyone, await take_heard(everyone)):
        voices = sorted(line.split(" ", 2)[1] for line in sent if line.startswith("HEAR"))
        assert voices == sorted(speakers - {player.name}), kinds


async def draw_bursts(server, house):
    """Sends every kind once, two kinds at a time."""
    kinds = rng.sample(list(KINDS), len(KINDS))
    for pair in zip(kinds[::2], kinds[1::2]):
        await burst(server, house, pair)


async def log_in_unless_full(server, name):
    """Returns none if the player is turned away."""
    player = await server.connect(name)
    reply = player.greeting
    while reply.startswith(("HELLO", "ERR try_later")):
        await asyncio.sleep(0.5 if reply.startswith("ERR") else 0)
        player.send(f"login {name} {PASSWORD}")
        *_, reply = await player.replies.get()
    if reply == "BYE The server is full.":
        return None
    assert reply.startswith("OK"), reply
    await player.command("speak elvish")
    return player


async def crowd_in(server):
    elves = await server.join(100, "elvish", speaking="elvish")
    dwarves = await server.join(890, "dwarvish", speaking="elvish")
    await elves[0].command(f"say {LONG_WORD}")
    await elves[0].command("close temple")
    await draw_bursts(server, {"elves": elves, "dwarves": dwarves})

    dwarves, visitors = dwarves[:200], dwarves[200:]
    await server.leave_at_once(visitors)
    await fill_memory(elves, dwarves)
    returned = await asyncio.gather(*(log_in_unless_full(server, each.name) for each in visitors))
    dwarves += filter(None, returned)
    assert len(dwarves) > 700
    await draw_bursts(server, {"elves": elves, "dwarves": dwarves})

    await server.leave_at_once(dwarves)
    await elves[0].command("say farewell")


play(crowd_in, megabytes=128, tries=PATIENT)
