#!/usr/bin/env python3
"""Runs the built server at its largest sizes: a full house of players in one room of a large map,
the longest remark, everyone making one at once, and everyone listening at one door. Then kills it,
to see that learning was saved."""
import collections
import itertools
import string

from harness import grid_map, play, timed
from player import command_all, take_heard

PLAYERS = 1000
PAIRS = ["".join(pair) for pair in itertools.product(string.ascii_lowercase, repeat=2)]
WORDS = [*string.ascii_lowercase, *string.digits, *PAIRS[:144], "gold"]
REMARK = " ".join(WORDS)
assert len(f"say {REMARK}") == 512

times = collections.defaultdict(list)


async def fill_the_house(server):
    """Returns the name of a player who has learned the words."""
    [elf] = await server.join(1, "elvish", speaking="elvish")
    with timed(times["creating the characters"]):
        listeners = await server.join(PLAYERS - 1, "common")
    assert (await server.connect()).greeting == "BYE The server is full."

    await teach_everyone(elf, listeners)
    await shout_at_once([elf, *listeners])
    await crowd_the_door(elf, listeners)
    return listeners[-1].name


async def teach_everyone(elf, listeners):
    for _ in range(2):
        with timed(times[f"a remark of {len(WORDS)} new words"]):
            await elf.command(f"say {REMARK}")
    for disguised, plain, *lessons in await take_heard(listeners):
        assert disguised != plain == f"HEAR {elf.name} says in elvish: {REMARK}"
        assert len(lessons) == len(WORDS)


async def shout_at_once(players):
    with timed(times["everyone shouting at once"]):
        await command_all(players, "shout " + "a" * 506)
    for heard in await take_heard(players):
        assert len(heard) == len(set(heard)) == PLAYERS - 1


async def crowd_the_door(elf, listeners):
    """Unless one listens at this door, speech gets through it faintly, and a whisper not at all."""
    for line in ["go 0-1", "close 0-0"]:
        await elf.command(line)

    with timed(times["everyone listening at once"]):
        await command_all(listeners, "listen 0-1")
    with timed(times["a remark through the door"]):
        await elf.command(f"say {REMARK}")
    with timed(times["opening the door"]):
        await elf.command("open 0-0")
    for line in ["close 0-0", "whisper gold"]:
        await elf.command(line)
    for heard in await take_heard(listeners):
        assert heard == [f"HEAR {elf.name} says in elvish, from 0-1: {REMARK}"]


async def speak_after_restart(server):
    player = await server.log_in(learner)
    await player.command("speak elvish")
    await player.command(f"say {REMARK}")


world = grid_map(side=100)
learner = play(fill_the_house, world=world)
play(speak_after_restart, world=world, seconds=60, keep_data=True, stop_cleanly=True)
for label, seconds in times.items():
    print(f"{label}:", ", ".join(f"{each:.2f} s" for each in seconds))
