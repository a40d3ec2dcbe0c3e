#!/usr/bin/env python3
"""Has a character who has heard 100,000 different words list and repeat sounds at full pace, while
another player times their own commands. The tongue has so few sounds that many words share one."""
import asyncio
import statistics

from harness import grid_map, new_words, play, timed

WORDS = 100_000


async def teach(server, learner):
    for _ in range(WORDS // 1000):  # An elf may say 1,000 words at once.
        [elf] = await server.join(1, "elvish", speaking="elvish")
        for _ in range(20):
            await elf.command(f"say {new_words(50)}")
        elf.transport.close()
        await learner.hear(20)
    assert not learner.was_warned


async def list_and_repeat(learner):
    """Sends 30 commands as fast as they're answered, and then 3 a second. Returns their times."""
    times, after = [], ""
    for turn in range(22):
        with timed(times):
            *lines, last = await learner.ask(f"sounds elvish {after}")
        sounds = [line.split()[3] for line in lines]
        assert len(sounds) == 100 and [after, *sounds] == sorted({after, *sounds})
        after = sounds[-1]
        assert last == f"OK For more, try: sounds elvish {after}"

        remark = " ".join(f"~{sound}" for sound in sounds[:45])  # 990 words in all
        with timed(times):
            await learner.command(f"say {remark}")
        if turn >= 13:
            await asyncio.sleep(2 / 3)
    return times


async def search_beside_another(server):
    learner = await server.create("bo", "common")
    await teach(server, learner)
    await learner.command("speak elvish")
    bystander = await server.create("cy", "common")

    searching = asyncio.create_task(list_and_repeat(learner))
    waits = []
    while not searching.done():
        with timed(waits):
            await bystander.command("look")
        await asyncio.sleep(0 if len(waits) < 25 else 1 / 3)
    times = await searching
    search, wait = statistics.median(times), statistics.median(waits[:25])
    print(f"a search takes {search:.3f} s, and another player waits {wait:.3f} s during one")

    # Other scripts share the machine, so these go by a ratio and by each command's best time.
    assert wait < search / 3
    assert min(times[0::2]) < 1 / 3 and min(times[1::2]) < 1 / 3


play(search_beside_another, world=grid_map(side=2))
