#!/usr/bin/env python3
"""Repeats the sounds of long words to a crowd, up to their limit and past it. Each copy is far
larger than the line. With little memory, nobody may be cut off."""
import asyncio

from harness import fill_memory, grid_map, play
from player import take_heard

LONGEST = "\U0001d160" * 127  # It has three times the bytes once it's normalized.
HALF_THE_LIMIT = "\U0001d160" * 85 + "abcd"


async def say_to(crowd, speaker, remark):
    """Returns what each of the crowd hears."""
    await speaker.command(f"say {remark}")
    return [heard for [heard] in await asyncio.gather(*(each.hear(1) for each in crowd))]


async def repeat_to_a_crowd(server):
    teachers = await server.join(8, "elvish", speaking="elvish")
    learner, *crowd = everyone = await server.join(991, "common")
    await learner.command("speak elvish")

    async def teach(word):
        disguised, *_ = await say_to(everyone, teachers[0], word)
        await say_to(everyone, teachers[0], word)
        return f"~{disguised.split()[-1]} "

    sound = await teach(LONGEST)
    [reply] = await learner.ask("say " + sound * (508 // len(sound)))
    assert reply.startswith("ERR too_long"), reply

    remark = await teach(HALF_THE_LIMIT) * 2
    for heard in await say_to(crowd, learner, remark):
        assert len(heard.partition(": ")[2].encode()) == 2048 + len("~ ~")

    for fewer in [600, 50]:
        await fill_memory(teachers, crowd)
        await crowd[0].command("words common")
        [reply] = await learner.ask(f"say {remark}")
        assert reply.startswith("ERR try_later"), reply
        crowd, leaving = crowd[:fewer], crowd[fewer:]
        await server.leave_at_once(leaving)

        # Memory is short, so commands may be refused until the rest have been told who has left.
        await take_heard(crowd)

    # There's the memory for the copies of so small a crowd.
    for heard in await say_to(crowd, learner, remark):
        assert len(heard.encode()) > 2048


play(repeat_to_a_crowd, world=grid_map(side=2), megabytes=120)
