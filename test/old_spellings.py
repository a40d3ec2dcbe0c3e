#!/usr/bin/env python3
"""Starts the built server on data that commit 801b3bd saved, when İ and i were two letters. In
it, on the supplied map, Bo has learned İyi, and Cy has heard İyi three times and iyi once."""
import asyncio
import pathlib
import shutil

from client import PASSWORD, start_server
from square import MAP, Square

HERE = pathlib.Path(__file__).resolve().parent


async def list_words(square):
    for name, words, sounds in [
        ("bo", ["WORD In elvish, rothuir means iyi."], []),
        ("cy", [], ["SOUND In elvish, rothuir needs 2 more."]),
    ]:
        player = await square.connect(name)
        await player.command(f"login {name} {PASSWORD}")
        await player.take_lines()
        for verb, expected in [("words", words), ("sounds", sounds)]:
            player.send(f"{verb} elvish")
            assert await player.reply() == "OK"
            assert (lines := await player.take_lines()) == expected, lines


def main():
    shutil.unpack_archive(HERE / "data/before-dotted-i.tar.gz")
    shutil.copy(MAP, "map.json")
    for _ in ["upgraded", "after a crash"]:
        server = start_server()
        try:
            asyncio.run(asyncio.wait_for(list_words(Square(server)), 60))
        finally:
            server.kill()
            server.wait()


main()
