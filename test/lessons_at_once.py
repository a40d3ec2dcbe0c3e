#!/usr/bin/env python3
"""Has many speakers teach a crowd at the same time, until the built server has no memory left to
save what it learns. Nobody may be cut off, and talk and logins have to go on."""
import asyncio
import random
import shutil

from client import PASSWORD, create_players, make_names, sign_in, start_server, write_map

SPEAKERS = 100
LISTENERS = 300


async def listen(listener):
    """Reads all that's said, up to the last remark."""
    while not (await listener.hear(1))[0].endswith("says: still here"):
        pass


def make_remark(rng, word_sizes):
    """Returns as many new words as fit in a line, all of one of those sizes."""
    size = rng.choice(word_sizes)
    return " ".join(rng.randbytes(size // 2).hex() for _ in range(509 // (size + 1)))


async def babble(elf, next_remark, is_full):
    await elf.command("speak elvish")
    while not is_full():
        elf.writer.write(f"say {next_remark()}\n".encode())
        reply = await elf.reply()
        assert reply.startswith((b"OK", b"ERR try_later")), reply
        await asyncio.sleep(0.35)  # to keep within its pace


async def play(next_remark):
    names = make_names(SPEAKERS + LISTENERS)
    elves = await create_players(names[:SPEAKERS], "elvish")
    listeners = await create_players(names[SPEAKERS:], "common")

    def is_full():
        return listeners[0].was_warned

    async def speak():
        await asyncio.gather(*(babble(elf, next_remark, is_full) for elf in elves))
        await asyncio.sleep(1)  # for the last copies to go out
        returner = await sign_in(f"login {names[0]} {PASSWORD}")
        await returner.command("speak common")
        await returner.command("say still here")

    await asyncio.gather(speak(), *map(listen, listeners))


def main():
    write_map(side=2)
    rng = random.Random(1)
    for word_sizes in [[4, 8, 16, 32, 64, 126, 252, 508], [508]]:
        server = start_server(STET_MEMORY=str(120 << 20))
        try:
            asyncio.run(asyncio.wait_for(play(lambda: make_remark(rng, word_sizes)), 300))
        finally:
            server.kill()
            server.wait()
        shutil.rmtree("data")


main()
