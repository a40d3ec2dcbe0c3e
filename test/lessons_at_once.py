#!/usr/bin/env python3
"""Has many speakers teach a crowd at the same time, until the built server has no memory left to
save what it learns. Nobody may be cut off, and talk and logins have to go on."""
import asyncio
import random

from client import PASSWORD, create_players, make_names, sign_in, start_server, write_map

SPEAKERS = 100
LISTENERS = 300


async def listen(listener):
    """Reads all that's said, up to the last remark."""
    while not (await listener.hear(1))[0].endswith("says: still here"):
        pass


async def babble(elf, rng, is_full):
    await elf.command("speak elvish")
    while not is_full():
        elf.writer.write(f"say {rng.randbytes(254).hex()}\n".encode())
        reply = await elf.reply()
        assert reply.startswith((b"OK", b"ERR try_later")), reply
        await asyncio.sleep(0.35)  # to keep within its pace


async def play(rng):
    names = make_names(SPEAKERS + LISTENERS)
    elves = await create_players(names[:SPEAKERS], "elvish")
    listeners = await create_players(names[SPEAKERS:], "common")

    async def speak():
        await asyncio.gather(*(babble(elf, rng, lambda: listeners[0].was_warned) for elf in elves))
        await asyncio.sleep(1)  # for the last copies to go out
        returner = await sign_in(f"login {names[0]} {PASSWORD}")
        await returner.command("say still here")

    await asyncio.gather(speak(), *map(listen, listeners))


def main():
    write_map(side=2)
    server = start_server(STET_MEMORY=str(120 << 20))
    try:
        asyncio.run(asyncio.wait_for(play(random.Random(1)), 300))
    finally:
        server.kill()


main()
