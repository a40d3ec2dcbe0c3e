#!/usr/bin/env python3
"""Repeats the sound of the longest word, as often as fits in a line, to a crowd that knows it. Each
copy is over a hundred times the size of the line. With little memory, nobody may be cut off."""
import asyncio

from client import create_players, make_names, start_server, write_map

ELVES = 990
LONGEST = "\U0001d160" * 127  # It has three times the bytes once it's normalized.


async def play():
    names = make_names(ELVES + 1)
    teacher, *elves = await create_players(names[:ELVES], "elvish")
    [learner] = await create_players(names[ELVES:], "common")
    await teacher.command("speak elvish")
    await teacher.command(f"say {LONGEST}")
    sound = (await learner.ask("sounds elvish"))[0].split()[3]
    times = 509 // (len(sound) + 2)
    remark = "say " + " ".join([f"~{sound}"] * times)

    await learner.command("speak elvish")
    for fewer in [600, 50]:
        [reply] = await learner.ask(remark)
        assert reply.startswith("ERR try_later"), reply
        elves, leaving = elves[:fewer], elves[fewer:]
        for elf in leaving:
            elf.writer.write(b"quit\n")
        await asyncio.gather(*(elf.reader.read() for elf in leaving))

    # There's room for the copies of so small a crowd.
    await learner.command(remark)
    for elf in elves:
        _, repeated = await elf.hear(2)
        assert len(repeated.encode()) > times * 3 * len(LONGEST.encode())


def main():
    write_map(side=2)
    server = start_server(STET_MEMORY=str(120 << 20))
    try:
        asyncio.run(asyncio.wait_for(play(), 300))
    finally:
        server.kill()


main()
