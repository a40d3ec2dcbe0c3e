"""The scripts' client for the server's protocol."""
import asyncio
import sys

PASSWORD = "open sesame 42"


class Player(asyncio.Protocol):
    """Reads all that it's sent, as soon as it arrives. It keeps replies apart from what's heard,
    learned and warned of, and drops events."""

    def __init__(self, name, tries):
        self.name, self.tries = name, tries
        self.heard, self.was_warned, self.is_cut_off = [], False, False
        self.replies = asyncio.Queue()  # Each is a list of lines, and ["closed"] comes last.
        self.arrived = asyncio.Event()
        self.part_of_reply, self.part_of_line = [], b""

    def connection_made(self, transport):
        self.transport = transport

    def data_received(self, data):
        whole, _, self.part_of_line = (self.part_of_line + data).rpartition(b"\n")
        for line in whole.decode().splitlines():
            if line.startswith(("HEAR", "LEARN", "WARN")):
                self.heard.append(sys.intern(line))
                self.was_warned |= line.startswith("WARN")
            elif line.startswith(("HELLO", "OK", "ERR", "BYE")):
                self.replies.put_nowait([*self.part_of_reply, line])
                self.part_of_reply = []
                self.is_cut_off |= line.startswith("BYE")
            elif not line.startswith("EVENT"):
                self.part_of_reply.append(line)
        self.arrived.set()

    def connection_lost(self, _):
        self.replies.put_nowait(["closed"])
        self.is_cut_off = True
        self.arrived.set()

    def send(self, line):
        self.transport.write(f"{line}\n".encode())

    async def reply(self):
        """Returns the lines of the next reply. The player mustn't have been cut off."""
        reply = await self.replies.get()
        assert reply[-1].startswith(("OK", "ERR")), f"{self.name} was cut off: {reply}"
        return reply

    async def ask(self, line):
        self.send(line)
        return await self.reply()

    async def command(self, line, tries=None):
        """Returns the lines of a reply, which has to end in `OK` within that many tries."""
        for _ in range(tries or self.tries):
            if not (reply := await self.ask(line))[-1].startswith("ERR try_later"):
                break
            await asyncio.sleep(0.5)
        assert reply[-1].startswith("OK"), reply
        return reply

    async def take_heard(self):
        """Takes all the HEAR, LEARN and WARN lines that the server has queued so far."""
        [reply] = await self.ask("catch up")  # It's no command, so it uses none of the pace.
        assert reply.startswith("ERR unknown"), reply
        heard, self.heard = self.heard, []
        return heard

    async def hear(self, count):
        """Waits for at least that many remarks, without sending anything, and takes them all."""
        while len(remarks := [line for line in self.heard if line.startswith("HEAR")]) < count:
            assert not self.is_cut_off, f"{self.name} was cut off"
            self.arrived.clear()
            await self.arrived.wait()
        self.heard = []
        return remarks

    async def list_sounds(self):
        """Returns every elvish sound that the player has heard but not learned."""
        sounds = []
        while page := (await self.command(" ".join(["sounds elvish", *sounds[-1:]])))[:-1]:
            sounds += [line.split()[3] for line in page]
        return sounds


async def take_heard(players):
    return await asyncio.gather(*(player.take_heard() for player in players))


async def command_all(players, line):
    await asyncio.gather(*(player.command(line) for player in players))
