#!/usr/bin/env python3
"""Fills the built server's memory with learned words, and only then fills its square. Everyone
looks at once, and then many make a long remark. Nobody may be cut off, and talk has to go on.

It takes about two minutes, since characters are slow to create once memory is short. Run it in an
empty folder, with PROGRAM and PORT set as for test/."""
import asyncio
import pathlib
import sys

sys.path.append(str(pathlib.Path(__file__).parent.parent / "test"))
from harness import PATIENT, fill_memory, play
from player import take_heard


async def crowd_in(server):
    dwarves = await server.join(200, "dwarvish")
    teachers = await server.join(30, "elvish", speaking="elvish")
    for count in [80, 10, 1]:  # Ever shorter remarks use up the memory that the longer ones left.
        await fill_memory(teachers, dwarves, count, size=0)
    await server.leave_at_once(teachers)

    dwarves += await server.join(700, "dwarvish")
    elves = await server.join(90, "elvish", speaking="elvish")
    everyone = dwarves + elves
    await asyncio.sleep(15)

    await server.burst(everyone, ["look"] * len(everyone))
    await server.burst(elves, ["say" + " a" * 250] * len(elves))
    await asyncio.sleep(3)
    await take_heard(everyone)

    speaker, *others = everyone
    assert await server.burst([speaker], ["say hello"]) == ["OK You say: hello"]
    assert await take_heard(others) == [[f"HEAR {speaker.name} says: hello"]] * len(others)


play(crowd_in, megabytes=128, tries=PATIENT, seconds=400)
