#!/usr/bin/env python3
"""Babbles at a crowd until the built server has no memory to save what they learn. Talk and logins
have to go on."""
from harness import fill_memory, grid_map, play
from player import command_all


async def babble(server):
    elves = await server.join(60, "elvish", speaking="elvish")
    listeners = await server.join(200, "common")
    for count in [100, 10]:  # Shorter remarks use up the memory that the longer ones left.
        await fill_memory(elves, listeners, count, size=0)
        await command_all(listeners, "words common")

    returner = await server.log_in(listeners[-1].name)
    await returner.command("say still here")
    assert await listeners[0].take_heard() == [f"HEAR {returner.name} says: still here"]


play(babble, world=grid_map(side=2), megabytes=120)
