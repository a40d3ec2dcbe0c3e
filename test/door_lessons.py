#!/usr/bin/env python3
"""Teaches a crowd that's listening at a door, on the built server with little memory but most of it
free. Nobody may get a WARN."""
from square import play, take_lines


async def teach_through_the_door(square):
    [ann] = await square.join(1, "elvish", speaking="elvish")
    bo, *crowd = await square.join(901, "common")
    for player in [ann, bo]:
        await player.command("go temple")
    await ann.command("close square")
    for player in crowd:
        await player.command("listen temple")
    await take_lines([bo, *crowd])

    await ann.command("say " + " ".join(str(number) for number in range(1, 141)))
    for player, lines in zip([bo, *crowd], await take_lines([bo, *crowd])):
        assert [line.split()[0] for line in lines] == ["HEAR"], lines[-1]
        assert await player.list_sounds() == sorted(set(lines[0].partition(": ")[2].split()))


play(teach_through_the_door, megabytes=128)
