#!/usr/bin/env python3
"""Has hundreds of players repeat long sounds in the same instant, on the built server with a memory
limit. Each remark must be heard by everyone, or else be refused and teach nobody."""
import asyncio

from square import LONG_SOUNDS, LONG_WORD, play, take_lines


async def repeat_at_once(square, words, elf_count):
    """Has one dwarf say each of these words, beside the long sounds."""
    [ann] = await square.join(1, "elvish", speaking="elvish")
    dwarves = await square.join(len(words), "dwarvish", speaking="elvish")
    different = list(dict.fromkeys(words))
    for at in range(0, len(different), 100):
        for _ in range(5):
            await ann.command("say " + " ".join(different[at : at + 100]))
    await asyncio.sleep(1)  # to keep within her pace
    await ann.command(f"say {LONG_WORD}")
    elves = await square.join(elf_count, "elvish")
    [cy] = await square.join(1, "common")

    accepted = await square.burst(dwarves, [f"say {word} {LONG_SOUNDS}" for word in words])
    speakers = sorted(dwarf.name for dwarf, is_accepted in zip(dwarves, accepted) if is_accepted)
    assert speakers
    *heard_by_elves, heard_by_cy = await take_lines([*elves, cy])
    for lines in [*heard_by_elves, heard_by_cy]:
        assert sorted(line.split()[1] for line in lines if line.startswith("HEAR")) == speakers
    await take_lines(dwarves)
    return cy, heard_by_cy


async def repeat_numbers(square):
    cy, lines = await repeat_at_once(square, [str(number) for number in range(1, 201)], 700)
    taught = {
        line.split()[5]
        for line, next_line in zip(lines, [*lines[1:], ""])
        if line.startswith("HEAR") and not next_line.startswith("WARN")
    }
    assert await cy.list_sounds() == sorted(taught)


play(lambda square: repeat_at_once(square, ["gold"] * 200, 700), megabytes=256)
play(lambda square: repeat_at_once(square, ["gold"] * 400, 590), megabytes=512)
play(repeat_numbers, megabytes=256)
