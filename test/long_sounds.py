#!/usr/bin/env python3
"""Repeats the sounds of long words to a crowd, up to their limit and past it. Each copy is far
larger than the line. With little memory, nobody may be cut off."""
import asyncio
import itertools

from client import create_players, make_names, start_server, write_map

CROWD = 990
TEACHERS = 8
LONGEST = "\U0001d160" * 127  # It has three times the bytes once it's normalized.
HALF_THE_LIMIT = "\U0001d160" * 85 + "abcd"


async def say_to(crowd, speaker, remark):
    """Returns what each of the crowd hears."""
    await speaker.command(f"say {remark}")
    return [heard for [heard] in await asyncio.gather(*(each.hear(1) for each in crowd))]


async def fill_memory(crowd, teachers, new_words):
    """Teaches the crowd long words, until there isn't the memory for one more."""
    # They take turns, to keep within their pace.
    for teacher, witness in zip(itertools.cycle(teachers), itertools.cycle(crowd)):
        await say_to(crowd, teacher, next(new_words))
        if any(line.startswith("WARN") for line in await witness.take_heard()):
            return


async def play():
    names = make_names(TEACHERS + CROWD + 1)
    teachers = await create_players(names[:TEACHERS], "elvish")
    everyone = await create_players(names[TEACHERS:], "common")
    learner, *crowd = everyone
    for speaker in [*teachers, learner]:
        await speaker.command("speak elvish")

    async def teach(word):
        disguised, *_ = await say_to(everyone, teachers[0], word)
        await say_to(everyone, teachers[0], word)
        return f"~{disguised.split()[-1]} "

    sound = await teach(LONGEST)
    [reply] = await learner.ask("say " + sound * (508 // len(sound)))
    assert reply.startswith("ERR too_long"), reply

    remark = await teach(HALF_THE_LIMIT) * 2
    for heard in await say_to(crowd, learner, remark):
        assert len(heard.partition(": ")[2].encode()) == 2048 + len("~ ~")

    new_words = (f"{number:x<500}" for number in itertools.count())
    for fewer in [600, 50]:
        await fill_memory(crowd, teachers, new_words)
        [reply] = await learner.ask(f"say {remark}")
        assert reply.startswith("ERR try_later"), reply
        crowd, leaving = crowd[:fewer], crowd[fewer:]
        for each in leaving:
            each.writer.write(b"quit\n")
        await asyncio.gather(*(each.reader.read() for each in leaving))

    # There's room for the copies of so small a crowd.
    for heard in await say_to(crowd, learner, remark):
        assert len(heard.encode()) > 2048


def main():
    write_map(side=2)
    server = start_server(STET_MEMORY=str(120 << 20))
    try:
        asyncio.run(asyncio.wait_for(play(), 300))
    finally:
        server.kill()


main()
