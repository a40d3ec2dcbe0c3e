#!/usr/bin/env python3
"""Has hundreds of players repeat long sounds in the same instant, on the built server with a memory
limit. Each remark must be heard by everyone, or else be refused and teach nobody."""
import asyncio

from harness import LONG_SOUNDS, LONG_WORD, PATIENT, play
from player import take_heard


async def repeat_at_once(server, words, elf_count):
    """Has one dwarf say each of these words, beside the long sounds."""
    [ann] = await server.join(1, "elvish", speaking="elvish")
    dwarves = await server.join(len(words), "dwarvish", speaking="elvish")
    different = list(dict.fromkeys(words))
    for at in range(0, len(different), 100):
        for _ in range(5):
            await ann.command("say " + " ".join(different[at : at + 100]))
    await asyncio.sleep(1)  # to keep within her pace
    await ann.command(f"say {LONG_WORD}")
    elves = await server.join(elf_count, "elvish")
    [cy] = await server.join(1, "common")

    accepted = await server.burst(dwarves, [f"say {word} {LONG_SOUNDS}" for word in words])
    speakers = sorted(dwarf.name for dwarf, is_accepted in zip(dwarves, accepted) if is_accepted)
    assert speakers
    *heard_by_elves, heard_by_cy = await take_heard([*elves, cy])
    for lines in [*heard_by_elves, heard_by_cy]:
        assert sorted(line.split()[1] for line in lines if line.startswith("HEAR")) == speakers
    await take_heard(dwarves)
    return cy, heard_by_cy


async def repeat_numbers(server):
    cy, lines = await repeat_at_once(server, [str(number) for number in range(1, 201)], 700)
    taught = {
        line.split()[5]
        for line, next_line in zip(lines, [*lines[1:], ""])
        if line.startswith("HEAR") and not next_line.startswith("WARN")
    }
    assert await cy.list_sounds() == sorted(taught)


play(lambda server: repeat_at_once(server, ["gold"] * 200, 700), megabytes=256, tries=PATIENT)
play(lambda server: repeat_at_once(server, ["gold"] * 400, 590), megabytes=512, tries=PATIENT)
play(repeat_numbers, megabytes=256, tries=PATIENT)
