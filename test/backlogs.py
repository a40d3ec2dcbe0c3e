#!/usr/bin/env python3
"""Piles up unsent output, in each way that players can, on a server that has little memory. Then
does it all again once learning has filled that memory. A player who keeps reading must never be
cut off or miss a remark, and one who leaves must not stay behind in the room."""
import asyncio
import hashlib
import socket

from client import (
    PASSWORD, PORT, all_at_once, create_players, make_names, sign_in, start_server, write_map,
)

REMARK = "a" * 500
NAMES = make_names(600)
REGULARS, VISITORS = NAMES[:80], NAMES[80:]


def log_in_and_sleep(name):
    """Returns the socket of a player who reads nothing after their welcome."""
    sleeper = socket.socket()
    sleeper.setsockopt(socket.SOL_SOCKET, socket.SO_RCVBUF, 2048)
    sleeper.connect(("127.0.0.1", PORT))
    sleeper.sendall(f"login {name} {PASSWORD}\n".encode())
    with sleeper.makefile("rb") as lines:
        assert next(line for line in lines if line.startswith((b"OK", b"ERR"))).startswith(b"OK")
    return sleeper


async def command_when_there_is_room(player, line):
    """There may be none for two seconds, until the server can tell who has stopped reading."""
    for _ in range(6):
        player.writer.write(f"{line}\n".encode())
        if not (reply := await player.reply()).startswith(b"ERR try_later"):
            break
        await asyncio.sleep(0.5)
    assert reply.startswith(b"OK"), reply


async def talk_past_sleepers(regulars):
    sleepers = [log_in_and_sleep(name) for name in VISITORS[:200]]
    for name, speaker in zip(REGULARS, regulars):
        for _ in range(20):
            await command_when_there_is_room(speaker, f"say {REMARK}")
        for listener in regulars:
            if listener is not speaker:
                assert await listener.hear(20) == [f"HEAR {name} says: {REMARK}"] * 20
    for sleeper in sleepers:
        sleeper.close()


async def speak_at_once(server, players):
    with all_at_once(server):
        for player in players:
            player.writer.write(f"say {REMARK}\n".encode())
    replies = await asyncio.gather(*(player.reply() for player in players))

    # There isn't the memory for every copy, so some speakers are turned down.
    speakers = [name for name, reply in zip(NAMES, replies) if b"ERR try_later" not in reply]
    assert speakers and replies.count(f"OK You say: {REMARK}\n".encode()) == len(speakers)
    for name, player in zip(NAMES, players):
        remarks = [f"HEAR {speaker} says: {REMARK}" for speaker in speakers if speaker != name]
        assert sorted(await player.hear(len(remarks))) == remarks


async def leave_at_once(server, visitors):
    with all_at_once(server):
        for visitor in visitors:
            visitor.writer.close()
        await asyncio.gather(*(visitor.writer.wait_closed() for visitor in visitors))


async def wait_for_visitors_to_go(watcher):
    for _ in range(60):
        await asyncio.sleep(0.5)
        await command_when_there_is_room(watcher, "look")
        if watcher.company == REGULARS[1:]:
            return
    raise AssertionError(f"{len(watcher.company)} others are still here")


async def pile_up(server, regulars, visitors):
    await speak_at_once(server, regulars + visitors)
    await leave_at_once(server, visitors)
    await wait_for_visitors_to_go(regulars[0])
    await talk_past_sleepers(regulars)
    await wait_for_visitors_to_go(regulars[0])


async def fill_memory(elves, listeners):
    """Says new words of the greatest length, until there's no memory to save their hearings."""
    for name, elf in zip(REGULARS, elves):
        await elf.command("speak elvish")
        for turn in range(10):
            await elf.command("say " + hashlib.shake_128(f"{name}{turn}".encode()).hexdigest(254))
        await elf.command("speak common")
        await asyncio.gather(*(each.hear(10) for each in elves + listeners if each is not elf))
        if listeners[0].was_warned:
            return
    raise AssertionError("memory never filled")


async def play(server):
    regulars = await create_players(REGULARS, "elvish")
    await pile_up(server, regulars, await create_players(VISITORS, "common"))

    visitors = [await sign_in(f"login {name} {PASSWORD}") for name in VISITORS]
    await fill_memory(regulars, visitors)
    await asyncio.gather(*(visitor.take_heard() for visitor in visitors))
    await pile_up(server, regulars, visitors)


def main():
    write_map(side=2)
    server = start_server(STET_MEMORY=str(120 << 20))
    try:
        asyncio.run(asyncio.wait_for(play(server), 300))
    finally:
        server.kill()


main()
