#!/usr/bin/env python3
"""Fills the built server's memory with learned words, and only then fills its square. Everyone
looks at once, and then many make a long remark. Nobody may be cut off, and talk has to go on.

It takes about two minutes, since characters are slow to create once memory is short. Run it in an
empty folder, with PROGRAM and PORT set as for test/."""
import asyncio
import itertools
import pathlib
import sys

sys.path.append(str(pathlib.Path(__file__).parent.parent / "test"))
from square import play, take_lines


async def fill_memory(square, dwarves):
    new_words = (f"{number:x}" for number in itertools.count())
    for length in [80, 10, 1]:
        is_full = False
        while not is_full:
            [elf] = await square.join(1, "elvish", speaking="elvish")
            for _ in range(min(1000 // length, 25)):
                await elf.command("whisper " + " ".join(itertools.islice(new_words, length)))
                if is_full := (await dwarves[0].take_lines())[-1].startswith("WARN"):
                    break
            elf.send("quit")


async def crowd_in(square):
    dwarves = await square.join(200, "dwarvish")
    await fill_memory(square, dwarves)
    dwarves += await square.join(700, "dwarvish")
    elves = await square.join(90, "elvish", speaking="elvish")
    everyone = dwarves + elves
    await asyncio.sleep(15)

    await square.burst(everyone, ["look"] * len(everyone))
    await square.burst(elves, ["say" + " a" * 250] * len(elves))
    await asyncio.sleep(3)
    await take_lines(everyone)

    speaker, *others = everyone
    assert await square.burst([speaker], ["say hello"]) == [True]
    assert await take_lines(others) == [[f"HEAR {speaker.name} says: hello"]] * len(others)


play(crowd_in, megabytes=128)
