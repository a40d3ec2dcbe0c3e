#!/usr/bin/env python3
"""Piles up unsent output in a server that has little memory. Players who keep reading must not be
cut off."""
import asyncio
import socket

from client import PASSWORD, PORT, create_players, make_names, start_server, write_map

REMARK = "a" * 500


def create_sleeper(name):
    """Creates a character that reads nothing after its welcome, and returns its socket."""
    sleeper = socket.socket()
    sleeper.setsockopt(socket.SOL_SOCKET, socket.SO_RCVBUF, 2048)
    sleeper.connect(("127.0.0.1", PORT))
    sleeper.sendall(f"create {name} common {PASSWORD}\n".encode())
    with sleeper.makefile("rb") as lines:
        assert next(line for line in lines if line.startswith((b"OK", b"ERR"))).startswith(b"OK")
    return sleeper


async def talk_past_sleepers():
    names = make_names(280)
    speakers = await create_players(names[:80], "common")
    sleepers = [create_sleeper(name) for name in names[80:]]
    for name, speaker in zip(names, speakers):
        for _ in range(25):
            await speaker.command(f"say {REMARK}")
        for listener in speakers:
            if listener is not speaker:
                assert await listener.hear(25) == [f"HEAR {name} says: {REMARK}"] * 25
    for sleeper in sleepers:
        sleeper.close()


def main():
    write_map(side=2)
    server = start_server(STET_MEMORY=str(120 << 20))
    try:
        asyncio.run(asyncio.wait_for(talk_past_sleepers(), 300))
    finally:
        server.kill()


main()
