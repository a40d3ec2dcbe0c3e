#!/usr/bin/env python3
"""Runs the built server at its largest sizes: a full house of players in one room of a large map,
the longest remark, everyone making one at once, and everyone listening at one door. Then kills it,
to see that learning was saved."""
import asyncio
import itertools
import string
import time

from client import PASSWORD, Player, create_players, make_names, sign_in, start_server, write_map

PLAYERS = 1000


async def timed(label, work):
    began = time.monotonic()
    result = await work
    print(f"{label}: {time.monotonic() - began:.2f} s")
    return result


async def fill_the_house(names, words):
    [elf] = await create_players(names[:1], "elvish")
    listeners = await timed("creating the characters", create_players(names[1:], "common"))
    players = [elf, *listeners]
    assert await Player().connect() == b"BYE The server is full.\n"

    remark = " ".join(words)
    assert len(f"say {remark}") == 512
    await elf.command("speak elvish")
    for _ in range(2):
        await timed(f"a remark of {len(words)} new words", elf.command(f"say {remark}"))
    for heard in await asyncio.gather(*(listener.take_heard() for listener in listeners)):
        disguised, plain, *lessons = heard
        assert disguised != plain == f"HEAR {names[0]} says in elvish: {remark}"
        assert len(lessons) == len(words)

    shouts = asyncio.gather(*(player.command("shout " + "a" * 506) for player in players))
    await timed("everyone shouting at once", shouts)
    for heard in await asyncio.gather(*(player.take_heard() for player in players)):
        assert len(heard) == len(set(heard)) == PLAYERS - 1

    await crowd_the_door(elf, names[0], listeners, remark)


async def crowd_the_door(elf, name, listeners, remark):
    """Unless one listens at this door, speech gets through it faintly, and a whisper not at all."""
    for line in ["go 0-1", "close 0-0"]:
        await elf.command(line)

    ears = asyncio.gather(*(listener.command("listen 0-1") for listener in listeners))
    await timed("everyone listening at once", ears)
    await timed("a remark through the door", elf.command(f"say {remark}"))
    await timed("opening the door", elf.command("open 0-0"))
    for line in ["close 0-0", "whisper gold"]:
        await elf.command(line)
    for heard in await asyncio.gather(*(listener.take_heard() for listener in listeners)):
        assert heard == [f"HEAR {name} says in elvish, from 0-1: {remark}"]


async def speak_after_restart(name, words):
    player = await sign_in(f"login {name} {PASSWORD}")
    await player.command("speak elvish")
    await player.command(f"say {' '.join(words)}")


def main():
    letters = string.ascii_lowercase
    names = make_names(PLAYERS)
    pairs = ["".join(pair) for pair in itertools.product(letters, repeat=2)]
    words = [*letters, *string.digits, *pairs[:144], "gold"]

    write_map(side=100)
    server = start_server()
    try:
        asyncio.run(asyncio.wait_for(fill_the_house(names, words), 300))
        server.kill()
        server.wait()
        server = start_server()
        asyncio.run(asyncio.wait_for(speak_after_restart(names[-1], words), 60))
        server.terminate()
        assert server.wait(10) == 0
    finally:
        server.kill()


main()
