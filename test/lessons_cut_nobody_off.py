#!/usr/bin/env python3
"""Has many speakers teach a crowd at the same time, until the built server has no memory left to
save what it learns. Nobody may be cut off, and talk and logins have to go on."""
import asyncio
import random

from harness import grid_map, play

rng = random.Random(1)


async def listen(listener):
    """Reads all that's said, up to the last remark."""
    while not (await listener.hear(1))[-1].endswith("says: still here"):
        pass


def make_remark(word_sizes):
    """Returns as many new words as fit in a line, all of one of those sizes."""
    size = rng.choice(word_sizes)
    return " ".join(rng.randbytes(size // 2).hex() for _ in range(509 // (size + 1)))


async def teach_at_once(server, word_sizes):
    elves = await server.join(100, "elvish", speaking="elvish")
    listeners = await server.join(300, "common")

    async def babble(elf):
        while not listeners[0].was_warned:
            [reply] = await elf.ask(f"say {make_remark(word_sizes)}")
            assert reply.startswith(("OK", "ERR try_later")), reply
            await asyncio.sleep(0.35)  # to keep within its pace

    async def speak():
        await asyncio.gather(*map(babble, elves))
        await asyncio.sleep(1)  # for the last copies to go out
        returner = await server.log_in(elves[0].name)
        await returner.command("speak common")
        await returner.command("say still here")

    await asyncio.gather(speak(), *map(listen, listeners))


for sizes in [[4, 8, 16, 32, 64, 126, 252, 508], [508]]:
    play(lambda server: teach_at_once(server, sizes), world=grid_map(side=2), megabytes=120)
