#!/usr/bin/env python3
"""Teaches a crowd that's listening at a door, on the built server with little memory. Whatever the
shape of a remark, nobody may get a WARN while it can be saved without making memory short."""
import itertools
import random

from harness import PATIENT, play
from player import take_heard

rng = random.Random(1)
new_words = (f"x{number:x}" for number in itertools.count())
NUMBERS = [str(number) for number in range(1, 141)]


def draw_remark(most_new):
    """Returns a line of new words, of any length, filled up with repeats or with known words."""
    count = rng.randint(1, most_new)
    size = rng.choice([1, 508 // count - 1])
    words = [next(new_words).ljust(size, "x") for _ in range(count)]
    words += rng.choice([words * 200, NUMBERS])
    return " ".join(words)[:509].rpartition(" ")[0]


async def teach_through_the_door(server):
    ann, *elves = await server.join(31, "elvish", speaking="elvish")
    bo, *crowd = await server.join(901, "common")
    for player in [ann, bo, *elves]:
        await player.command("go temple")
    await ann.command("close square")
    for player in crowd:
        await player.command("listen temple")
    await take_heard([bo, *crowd])

    await ann.command("say " + " ".join(NUMBERS))
    for player, lines in zip([bo, *crowd], await take_heard([bo, *crowd])):
        assert [line.split()[0] for line in lines] == ["HEAR"], lines[-1]
        assert await player.list_sounds() == sorted(set(lines[0].partition(": ")[2].split()))

    # The long words take the server to about 45% of its memory, where small lessons still fit.
    remarks = [" ".join(NUMBERS)] * 4 + [draw_remark(most_new=100) for _ in range(6)]
    remarks += [next(new_words).ljust(500, "x") for _ in range(50)]
    remarks += [draw_remark(most_new=5) for _ in range(12)]
    for elf, remark in zip(itertools.cycle(elves), remarks):
        await elf.command(f"say {remark}")
        assert not (await bo.take_heard())[-1].startswith("WARN"), remark


play(teach_through_the_door, megabytes=128, tries=PATIENT)
