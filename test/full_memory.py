#!/usr/bin/env python3
"""Babbles at a crowd until the built server has no memory to save what they learn. Talk and logins
have to go on."""
import asyncio
import itertools

from client import PASSWORD, create_players, make_names, sign_in, start_server, write_map

SPEAKERS = 60
LISTENERS = 200


async def babble():
    names = make_names(SPEAKERS + LISTENERS)
    elves = await create_players(names[:SPEAKERS], "elvish")
    listeners = await create_players(names[SPEAKERS:], "common")
    new_words = (f"{number:x}" for number in itertools.count())
    for elf in elves:
        await elf.command("speak elvish")

    # Ever shorter remarks use up the room that the longer ones left.
    speakers = iter(elves)
    for length in [100, 10]:
        heard = []
        while not any(line.startswith("WARN") for line in heard):
            elf = next(speakers)
            for _ in range(min(1000 // length, 25)):
                await elf.command("say " + " ".join(itertools.islice(new_words, length)))
            await asyncio.sleep(0.35)  # to keep within the listeners' pace
            heard, *_ = await asyncio.gather(*(each.take_heard() for each in listeners))

    returner = await sign_in(f"login {names[-1]} {PASSWORD}")
    await returner.command("say still here")
    assert await listeners[0].take_heard() == [f"HEAR {names[-1]} says: still here"]


def main():
    write_map(side=2)
    server = start_server(STET_MEMORY=str(120 << 20))
    try:
        asyncio.run(asyncio.wait_for(babble(), 300))
    finally:
        server.kill()


main()
