#!/usr/bin/env python3
"""Draws bursts of every kind of command from a full house, on the built server with little memory.
It does that while the memory is free, and again once it has filled and a crowd has come in on top.
Each command must be answered, nobody may be cut off, and a remark is heard by all or by nobody."""
import asyncio
import itertools
import random

from client import PASSWORD, all_at_once
from square import LONG_SOUNDS, LONG_WORD, play, take_lines

rng = random.Random(1)
new_words = (f"{number:x}" for number in itertools.count())

# For each kind of command: who sends it, how many of them, and how to make its line.
KINDS = {
    "short words": ("elves", 40, lambda: "say" + " a" * 250),
    "new words": ("elves", 15, lambda: "say " + " ".join(itertools.islice(new_words, 40))),
    "a long word": ("elves", 50, lambda: f"say {next(new_words):x<500}"),
    "long sounds": ("dwarves", 100, lambda: f"say {LONG_SOUNDS}"),
    "brackets": ("dwarves", 100, lambda: f"shout [{LONG_WORD}]"),
    "listen": ("dwarves", 200, lambda: "listen temple"),
    "look": ("dwarves", 900, lambda: "look"),
    "help": ("dwarves", 900, lambda: "help"),
    "words": ("dwarves", 900, lambda: "words elvish"),
    "sounds": ("dwarves", 900, lambda: "sounds elvish"),
}


async def burst(square, house, kinds):
    idle = {group: rng.sample(players, len(players)) for group, players in house.items()}
    senders, lines = [], []
    for group, count, make_line in sorted(map(KINDS.get, kinds), key=lambda kind: kind[1]):
        chosen, idle[group] = idle[group][:count], idle[group][count:]
        senders += chosen
        lines += [make_line() for _ in chosen]

    everyone = house["elves"] + house["dwarves"]
    await take_lines(everyone)
    speakers = {
        sender.name
        for sender, line, is_accepted in zip(senders, lines, await square.burst(senders, lines))
        if is_accepted and line.startswith(("say", "shout"))
    }
    for player, sent in zip(everyone, await take_lines(everyone)):
        voices = sorted(line.split(" ", 2)[1] for line in sent if line.startswith("HEAR"))
        assert voices == sorted(speakers - {player.name}), kinds


async def draw_bursts(square, house):
    """Sends every kind once, two kinds at a time."""
    kinds = rng.sample(list(KINDS), len(KINDS))
    for pair in zip(kinds[::2], kinds[1::2]):
        await burst(square, house, pair)


async def leave_at_once(square, players):
    with all_at_once(square.server):
        for player in players:
            player.send("quit")
    for player in players:
        assert await player.replies.get() == "BYE Farewell."


async def log_in(square, name):
    """Returns none if the player is turned away."""
    player = await square.connect(name)
    while True:
        player.send(f"login {name} {PASSWORD}")
        if (reply := await player.replies.get()) == "BYE The server is full.":
            return None
        if reply.startswith("OK"):
            await player.command("speak elvish")
            return player
        assert reply.startswith("ERR try_later"), reply
        await asyncio.sleep(0.5)


async def fill_memory(elves, witness):
    for elf in itertools.cycle(elves):
        await elf.command(f"say {next(new_words):x<500}")
        if (await witness.take_lines())[-1].startswith("WARN"):
            return
        await asyncio.sleep(0.004)  # to keep within their pace


async def crowd_in(square):
    elves = await square.join(100, "elvish", speaking="elvish")
    dwarves = await square.join(890, "dwarvish", speaking="elvish")
    await elves[0].command(f"say {LONG_WORD}")
    await elves[0].command("close temple")
    await draw_bursts(square, {"elves": elves, "dwarves": dwarves})

    dwarves, visitors = dwarves[:200], dwarves[200:]
    await leave_at_once(square, visitors)
    await fill_memory(elves, dwarves[0])
    returned = await asyncio.gather(*(log_in(square, visitor.name) for visitor in visitors))
    dwarves += filter(None, returned)
    assert len(dwarves) > 700
    await draw_bursts(square, {"elves": elves, "dwarves": dwarves})

    await leave_at_once(square, dwarves)
    await elves[0].command("say farewell")


play(crowd_in, megabytes=128)
