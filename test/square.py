"""For scripts that fill the square of the supplied map with players who read all they're sent."""
import asyncio
import pathlib
import shutil
import sys

from client import PASSWORD, PORT, all_at_once, make_names, start_server

MAP = pathlib.Path(__file__).resolve().parent.parent / "maps/harrowgate.json"
LONG_WORD = "a" * 500
LONG_SOUNDS = " ".join(["~vuimoniemier"] * 4)  # Each stands for LONG_WORD.


class Reader(asyncio.Protocol):
    """Keeps all the lines that arrive, apart from events, and the last line of each reply."""

    def __init__(self, name):
        self.name, self.lines, self.replies, self.rest = name, [], asyncio.Queue(), b""

    def connection_made(self, transport):
        self.transport = transport

    def data_received(self, data):
        whole, _, self.rest = (self.rest + data).rpartition(b"\n")
        for line in whole.decode().splitlines():
            if line.startswith(("OK", "ERR", "BYE")):
                self.replies.put_nowait(line)
            elif not line.startswith("EVENT"):
                self.lines.append(sys.intern(line))

    def connection_lost(self, _):
        self.replies.put_nowait("closed")

    def send(self, line):
        self.transport.write(f"{line}\n".encode())

    async def reply(self):
        """Returns the last line of a reply. The player mustn't have been cut off."""
        reply = await self.replies.get()
        assert reply.startswith(("OK", "ERR")), f"{self.name} was cut off: {reply}"
        return reply

    async def command(self, line):
        """Tries again for a while, if the server asks for that."""
        for _ in range(40):
            self.send(line)
            if not (reply := await self.reply()).startswith("ERR try_later"):
                break
            await asyncio.sleep(0.4)
        assert reply.startswith("OK"), reply

    async def take_lines(self):
        """Returns all that's been sent since the last call."""
        self.send("catch up")  # It's no command, so it uses none of the pace.
        assert (await self.reply()).startswith("ERR unknown")
        lines, self.lines = self.lines, []
        return lines

    async def list_sounds(self):
        """Returns every elvish sound that the player has heard but not learned."""
        sounds = []
        while True:
            await self.take_lines()
            await self.command(" ".join(["sounds elvish", *sounds[-1:]]))
            if not self.lines:
                return sounds
            sounds += [line.split()[3] for line in self.lines]


class Square:
    def __init__(self, server):
        self.server, self.names = server, iter(make_names(5000))

    async def connect(self, name):
        loop = asyncio.get_running_loop()
        _, reader = await loop.create_connection(lambda: Reader(name), "127.0.0.1", PORT)
        return reader

    async def join(self, count, native, speaking=None):
        async def create(name):
            async with turns:
                reader = await self.connect(name)
                await reader.command(f"create {name} {native} {PASSWORD}")
                if speaking:
                    await reader.command(f"speak {speaking}")
                reader.lines = []
                return reader

        turns = asyncio.Semaphore(4)
        return await asyncio.gather(*(create(next(self.names)) for _ in range(count)))

    async def burst(self, players, lines):
        """Has each player send their line in the same instant, and returns whether it got `OK`."""
        with all_at_once(self.server):
            for player, line in zip(players, lines):
                player.send(line)
        replies = [await player.reply() for player in players]
        assert all(reply.startswith(("OK", "ERR try_later")) for reply in replies), set(replies)
        return [reply.startswith("OK") for reply in replies]


async def take_lines(players):
    return await asyncio.gather(*(player.take_lines() for player in players))


def play(scene, megabytes=None):
    """Runs `scene` on a new server."""
    shutil.copy(MAP, "map.json")
    shutil.rmtree("data", ignore_errors=True)
    server = start_server(**({"STET_MEMORY": str(megabytes << 20)} if megabytes else {}))
    try:
        asyncio.run(asyncio.wait_for(scene(Square(server)), 400))
    finally:
        server.kill()
        server.wait()
