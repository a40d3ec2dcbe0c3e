#!/usr/bin/env python3
"""Starts the built server on data that older servers saved, on the supplied map."""
import shutil

from harness import HERE, play


async def hearings_can_be_used(server):
    """Commit d7b1cd4 saved this, before sounds could be listed or repeated. Bo has heard Ann say
    "Hide the gold!" once in elvish."""
    ann = await server.log_in("ann")
    bo = await server.log_in("bo")
    sounds = ["ciamomawen", "romivan", "thafas"]
    expected = [f"SOUND In elvish, {sound} needs 4 more." for sound in sounds]
    assert await bo.ask("sounds elvish") == [*expected, "OK"]

    await bo.command("speak elvish")
    await bo.command("say ~romivan")
    assert await ann.hear(1) == ["HEAR Bo says in elvish: ~hide"]


async def spellings_are_merged(server):
    """Commit 801b3bd saved this, when İ and i were two letters. Bo has learned İyi, and Cy has
    heard İyi three times and iyi once."""
    for name, words, sounds in [
        ("bo", ["WORD In elvish, rothuir means iyi."], []),
        ("cy", [], ["SOUND In elvish, rothuir needs 2 more."]),
    ]:
        player = await server.log_in(name)
        assert await player.ask("words elvish") == [*words, "OK"]
        assert await player.ask("sounds elvish") == [*sounds, "OK"]
        assert await player.take_heard() == []


for archive, scene in [
    ("before-sounds.tar.gz", hearings_can_be_used),
    ("before-dotted-i.tar.gz", spellings_are_merged),
]:
    shutil.rmtree("data", ignore_errors=True)
    shutil.unpack_archive(HERE / "data" / archive)
    for _ in ["upgraded", "after a crash"]:
        play(scene, seconds=60, keep_data=True)
