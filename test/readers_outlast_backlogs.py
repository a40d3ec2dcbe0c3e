#!/usr/bin/env python3
"""Piles up unsent output, in each way that players can, on a server that has little memory. Then
does it all again once learning has filled that memory. A player who keeps reading must never be
cut off or miss a remark, and one who leaves must not stay behind in the room."""
import asyncio
import socket

from harness import PORT, fill_memory, grid_map, play
from player import PASSWORD, command_all, take_heard

REMARK = "a" * 500

# There may be no memory for two seconds, until the server can tell who has stopped reading.
TRIES_PAST_SLEEPERS = 6


def log_in_and_sleep(name):
    """Returns the socket of a player who reads nothing after their welcome."""
    sleeper = socket.socket()
    sleeper.setsockopt(socket.SOL_SOCKET, socket.SO_RCVBUF, 2048)
    sleeper.connect(("127.0.0.1", PORT))
    sleeper.sendall(f"login {name} {PASSWORD}\n".encode())
    with sleeper.makefile("rb") as lines:
        assert next(line for line in lines if line.startswith((b"OK", b"ERR"))).startswith(b"OK")
    return sleeper


async def talk_past_sleepers(regulars, visitors):
    sleepers = [log_in_and_sleep(visitor.name) for visitor in visitors[:200]]
    for speaker in regulars:
        for _ in range(20):
            await speaker.command(f"say {REMARK}", TRIES_PAST_SLEEPERS)
        for listener in regulars:
            if listener is not speaker:
                assert await listener.hear(20) == [f"HEAR {speaker.name} says: {REMARK}"] * 20
    for sleeper in sleepers:
        sleeper.close()


async def speak_at_once(server, players):
    replies = await server.burst(players, [f"say {REMARK}"] * len(players))

    # There isn't the memory for every copy, so some speakers are turned down.
    speakers = [player for player, reply in zip(players, replies) if reply]
    assert speakers and replies.count(f"OK You say: {REMARK}") == len(speakers)
    for player in players:
        remarks = [f"HEAR {each.name} says: {REMARK}" for each in speakers if each is not player]
        assert sorted(await player.hear(len(remarks))) == remarks


async def wait_for_visitors_to_go(regulars):
    watcher, *others = regulars
    for _ in range(60):
        await asyncio.sleep(0.5)
        *_, company, _ = await watcher.command("look", TRIES_PAST_SLEEPERS)
        if company == "HERE " + ", ".join(other.name for other in others):
            return
    raise AssertionError(f"{company.count(',') + 1} others are still here")


async def pile_up(server, regulars, visitors):
    await speak_at_once(server, regulars + visitors)
    await server.leave_at_once(visitors, by_hanging_up=True)
    await wait_for_visitors_to_go(regulars)
    await talk_past_sleepers(regulars, visitors)
    await wait_for_visitors_to_go(regulars)


async def pile_up_twice(server):
    regulars = await server.join(80, "elvish")
    visitors = await server.join(520, "common")
    await pile_up(server, regulars, visitors)

    visitors = [await server.log_in(visitor.name) for visitor in visitors]
    await command_all(regulars, "speak elvish")
    await fill_memory(regulars, visitors + regulars, size=508)
    await command_all(regulars, "speak common")
    await command_all(visitors, "words common")
    await take_heard(visitors)
    await pile_up(server, regulars, visitors)


play(pile_up_twice, world=grid_map(side=2), megabytes=120)
