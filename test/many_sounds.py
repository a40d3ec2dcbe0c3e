#!/usr/bin/env python3
"""Has a character who has heard 100,000 different words list and repeat sounds at full pace, while
another player times their own commands. The tongue has so few sounds that many words share one."""
import asyncio
import itertools
import statistics
import time

from client import PASSWORD, make_names, sign_in, start_server, write_map

WORDS = 100_000


async def teach(learner):
    new_words = (f"{number:x}" for number in range(WORDS))
    for name in make_names(WORDS // 1000):  # An elf may say 1,000 words at once.
        elf = await sign_in(f"create {name} elvish {PASSWORD}")
        await elf.command("speak elvish")
        for _ in range(20):
            await elf.command("say " + " ".join(itertools.islice(new_words, 50)))
        elf.writer.close()
        await learner.hear(20)
    assert not learner.was_warned


async def timed(times, work):
    began = time.monotonic()
    result = await work
    times.append(time.monotonic() - began)
    return result


async def list_and_repeat(learner):
    """Sends 30 commands as fast as they're answered, and then 3 a second. Returns each one's time."""
    times, after = [], ""
    for turn in range(22):
        *lines, last = await timed(times, learner.ask(f"sounds elvish {after}"))
        sounds = [line.split()[3] for line in lines]
        assert len(sounds) == 100 and [after, *sounds] == sorted({after, *sounds})
        after = sounds[-1]
        assert last == f"OK For more, try: sounds elvish {after}"

        remark = " ".join(f"~{sound}" for sound in sounds[:45])  # 990 words in all
        await timed(times, learner.command(f"say {remark}"))
        if turn >= 13:
            await asyncio.sleep(2 / 3)
    return times


async def play():
    learner = await sign_in(f"create bo common {PASSWORD}")
    await teach(learner)
    await learner.command("speak elvish")
    bystander = await sign_in(f"create cy common {PASSWORD}")

    searching = asyncio.create_task(list_and_repeat(learner))
    waits = []
    while not searching.done():
        await timed(waits, bystander.command("look"))
        await asyncio.sleep(0 if len(waits) < 25 else 1 / 3)
    times = await searching
    search, wait = statistics.median(times), statistics.median(waits[:25])
    print(f"a search takes {search:.3f} s, and another player waits {wait:.3f} s during one")

    # Other scripts share the machine, so these go by a ratio and by each command's best time.
    assert wait < search / 3
    assert min(times[0::2]) < 1 / 3 and min(times[1::2]) < 1 / 3


def main():
    write_map(side=2)
    server = start_server()
    try:
        asyncio.run(asyncio.wait_for(play(), 300))
    finally:
        server.kill()


main()
