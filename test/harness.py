"""Runs the built server for a script, and fills it with players."""
import asyncio
import contextlib
import itertools
import json
import os
import pathlib
import resource
import shutil
import signal
import string
import subprocess
import time

from player import PASSWORD, Player

PORT = int(os.environ["PORT"])
COMMAND = [os.environ["PROGRAM"], "--listen", f"127.0.0.1:{PORT}", "--map", "map.json"]
HERE = pathlib.Path(__file__).resolve().parent
SUPPLIED_MAP = (HERE.parent / "maps/harrowgate.json").read_text()

LONG_WORD = "a" * 500
LONG_SOUNDS = " ".join(["~vuimoniemier"] * 4)  # On the supplied map, each stands for LONG_WORD.

# Enough tries for a player to wait out a crowd that has taken the memory.
PATIENT = 32


def grid_map(side):
    """Returns a square grid of rooms, in which two hearings teach a word."""
    cells = list(itertools.product(range(side), repeat=2))
    rooms = [{"id": f"{x}-{y}", "name": "Cell", "description": "Bare."} for x, y in cells]
    passages = [
        {"between": [f"{x}-{y}", f"{x + dx}-{y + dy}"], "door": {}}
        for x, y in cells
        for dx, dy in [(1, 0), (0, 1)]
        if x + dx < side and y + dy < side
    ]
    elvish = {"name": "elvish", "onsets": list("lsnm"), "vowels": list("aeio"), "endings": ["n"]}
    world = {"start": "0-0", "rooms": rooms, "passages": passages, "tongues": [elvish]}
    return json.dumps({**world, "hearings_to_learn": 2})


@contextlib.contextmanager
def running(world=SUPPLIED_MAP, options=(), megabytes=None):
    """Starts the server on any data that's in this folder, and kills it after the block."""
    pathlib.Path("map.json").write_text(world)
    _, most_files = resource.getrlimit(resource.RLIMIT_NOFILE)
    resource.setrlimit(resource.RLIMIT_NOFILE, (min(most_files, 8192), most_files))
    limit = {"STET_MEMORY": str(megabytes << 20)} if megabytes else {}
    process = subprocess.Popen([*COMMAND, *options], stdout=subprocess.PIPE, env=os.environ | limit)
    try:
        assert process.stdout.readline().startswith(b"listening on")
        yield process
    finally:
        process.kill()
        process.wait()


def play(scene, tries=1, seconds=300, keep_data=False, stop_cleanly=False, **settings):
    """Returns what `scene` does, on a server that's `running` with those settings. Its players have
    that many `tries` at a command that gets `ERR try_later`."""
    if not keep_data:
        shutil.rmtree("data", ignore_errors=True)
    with running(**settings) as process:
        result = asyncio.run(asyncio.wait_for(scene(Server(process, tries)), seconds))
        if stop_cleanly:
            process.terminate()
            assert process.wait(10) == 0
        return result


class Server:
    def __init__(self, process, tries):
        self.process, self.tries = process, tries
        endings = itertools.product(string.ascii_lowercase, repeat=3)
        self.names = ("P" + "".join(ending) for ending in endings)

    async def connect(self, name="a stranger", **how):
        """Returns a client, whose `greeting` is the first line that it was sent."""
        _, player = await asyncio.get_running_loop().create_connection(
            lambda: Player(name, self.tries), "127.0.0.1", PORT, **how
        )
        [player.greeting] = await player.replies.get()
        return player

    async def sign_in(self, name, line, **how):
        player = await self.connect(name, **how)
        assert player.greeting.startswith("HELLO"), player.greeting
        await player.command(line)
        return player

    async def create(self, name, native, **how):
        return await self.sign_in(name, f"create {name} {native} {PASSWORD}", **how)

    async def log_in(self, name, **how):
        return await self.sign_in(name, f"login {name} {PASSWORD}", **how)

    async def join(self, count, native, speaking=None):
        """Creates that many players, eight at a time, and returns them in order of name."""

        async def join_one(name):
            async with turns:
                player = await self.create(name, native)
                if speaking:
                    await player.command(f"speak {speaking}")
                return player

        turns = asyncio.Semaphore(8)
        return await asyncio.gather(*map(join_one, itertools.islice(self.names, count)))

    @contextlib.contextmanager
    def paused(self):
        """Has all that's sent in the block arrive before the server reads any of it."""
        self.process.send_signal(signal.SIGSTOP)
        yield
        self.process.send_signal(signal.SIGCONT)

    async def burst(self, players, lines):
        """Has each player send their line in the same instant. Returns each one's `OK` line, or
        None if they were told to try later."""
        with self.paused():
            for player, line in zip(players, lines):
                player.send(line)
        replies = [(await player.reply())[-1] for player in players]
        assert all(reply.startswith(("OK", "ERR try_later")) for reply in replies), set(replies)
        return [reply if reply.startswith("OK") else None for reply in replies]

    async def leave_at_once(self, players, by_hanging_up=False):
        with self.paused():
            for player in players:
                if by_hanging_up:
                    player.transport.close()
                else:
                    player.send("quit")
            await asyncio.sleep(0)  # for the sockets to close
        for player in players:
            assert by_hanging_up or await player.replies.get() == ["BYE Farewell."]
            assert await player.replies.get() == ["closed"]


numbers = itertools.count()


def new_words(count, size=0):
    """Returns that many words that it has never returned before, each of at least that size."""
    return " ".join(f"{number:x}".ljust(size, "x") for number in itertools.islice(numbers, count))


async def fill_memory(elves, listeners, count=1, size=500):
    """Has the elves take turns to say `new_words`, until there's no memory to save the lesson. Each
    of the listeners has to hear every remark. The first of them mustn't be an elf."""
    witness, *others = listeners
    for elf in itertools.cycle(elves):
        await elf.command(f"say {new_words(count, size)}")
        for other in others:
            assert other is elf or len(await other.hear(1)) == 1
        remark, *warning = await witness.take_heard()
        assert remark.startswith(f"HEAR {elf.name} "), remark
        if warning:
            assert [line.split()[0] for line in warning] == ["WARN"], warning
            return
        await asyncio.sleep(1 / 3 / len(elves))  # to keep within their pace


@contextlib.contextmanager
def timed(times):
    """Adds the seconds that the block takes to the list."""
    began = time.monotonic()
    yield
    times.append(time.monotonic() - began)
