#!/usr/bin/env python3
"""Starts the built server on data that commit d7b1cd4 saved, before sounds could be listed or
repeated. In it, on the supplied map, Bo has heard Ann say "Hide the gold!" once in elvish."""
import asyncio
import pathlib
import shutil

from client import PASSWORD, sign_in, start_server

HERE = pathlib.Path(__file__).resolve().parent


async def use_hearings():
    ann = await sign_in(f"login ann {PASSWORD}")
    bo = await sign_in(f"login bo {PASSWORD}")
    sounds = ["ciamomawen", "romivan", "thafas"]
    expected = [f"SOUND In elvish, {sound} needs 4 more." for sound in sounds]
    assert await bo.ask("sounds elvish") == [*expected, "OK"]

    await bo.command("speak elvish")
    await bo.command("say ~romivan")
    assert await ann.hear(1) == ["HEAR Bo says in elvish: ~hide"]


def main():
    shutil.unpack_archive(HERE / "data/before-sounds.tar.gz")
    shutil.copy(HERE.parent / "maps/harrowgate.json", "map.json")
    for _ in ["upgraded", "after a crash"]:
        server = start_server()
        try:
            asyncio.run(asyncio.wait_for(use_hearings(), 60))
        finally:
            server.kill()
            server.wait()


main()
