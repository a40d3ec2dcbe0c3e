#!/usr/bin/env python3
"""Gets a player more than 1 MB behind on the built server, with nothing but remarks. They must get
every one, or else the first of them with none missing, and then a farewell."""
import asyncio

from harness import LONG_SOUNDS, LONG_WORD, PATIENT, play
from player import take_heard


async def expect_unbroken(player, remarks):
    player.send("catch up")
    [reply] = await player.replies.get()
    if reply.startswith("BYE"):
        assert reply == "BYE You fell too far behind." and await player.replies.get() == ["closed"]
        assert player.heard == remarks[: len(player.heard)]
    else:
        assert reply.startswith("ERR unknown"), reply
        assert player.heard == remarks, f"{len(player.heard)} of {len(remarks)} remarks, and no BYE"


async def stop_reading(server):
    elves = await server.join(100, "elvish")
    witness, bo = await server.join(2, "dwarvish")
    bo.transport.pause_reading()
    for turn in range(40):
        await asyncio.gather(*(elf.command(f"say {turn:a<496}") for elf in elves))
        await asyncio.sleep(0.34 if turn >= 28 else 0)  # to keep within their pace
    await elves[0].command("speak elvish")
    await elves[0].command("say gold")

    remarks = await witness.take_heard()
    assert len(remarks) == 4001
    assert [len(lines) for lines in await take_heard(elves)] == [3960] + [3961] * 99
    bo.transport.resume_reading()
    await expect_unbroken(bo, remarks)


async def answer_at_once(server):
    [ann] = await server.join(1, "elvish", speaking="elvish")
    witness, *dwarves = await server.join(701, "dwarvish", speaking="elvish")
    await ann.command(f"say {LONG_WORD}")
    await witness.take_heard()

    accepted = await server.burst(dwarves, [f"say {LONG_SOUNDS}"] * 700)
    remarks = [line.replace("vuimoniemier", LONG_WORD) for line in await witness.take_heard()]
    assert len(remarks) == sum(map(bool, accepted))
    await expect_unbroken(ann, remarks)


play(stop_reading, tries=PATIENT)
play(answer_at_once, tries=PATIENT)
