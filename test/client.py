"""What the scripts here share: a map, the built server, and a client for it."""
import asyncio
import contextlib
import itertools
import json
import os
import resource
import signal
import ssl
import string
import subprocess

PORT = int(os.environ["PORT"])
SERVER = [os.environ["PROGRAM"], "--listen", f"127.0.0.1:{PORT}", "--map", "map.json"]
PASSWORD = "open sesame 42"


def write_map(side):
    """Writes a square grid of rooms, in which two hearings teach a word."""
    cells = list(itertools.product(range(side), repeat=2))
    rooms = [{"id": f"{x}-{y}", "name": "Cell", "description": "Bare."} for x, y in cells]
    passages = [
        {"between": [f"{x}-{y}", f"{x + dx}-{y + dy}"], "door": {}}
        for x, y in cells
        for dx, dy in [(1, 0), (0, 1)]
        if x + dx < side and y + dy < side
    ]
    elvish = {"name": "elvish", "onsets": list("lsnm"), "vowels": list("aeio"), "endings": ["n"]}
    world = {"start": "0-0", "rooms": rooms, "passages": passages, "tongues": [elvish]}
    with open("map.json", "w") as file:
        json.dump({**world, "hearings_to_learn": 2}, file)


def make_certificate(name, kind="rsa:2048"):
    """Writes NAME.crt and NAME.key, and returns the settings of a client that trusts only that."""
    command = f"openssl req -x509 -newkey {kind} -nodes -out {name}.crt -keyout {name}.key"
    names = f"-subj /CN={name} -addext subjectAltName=IP:127.0.0.1"
    subprocess.run(f"{command} {names}".split(), check=True, capture_output=True)
    return ssl.create_default_context(cafile=f"{name}.crt")


def client_hello():
    """Returns the first message of a TLS handshake."""
    sent = ssl.MemoryBIO()
    with contextlib.suppress(ssl.SSLWantReadError):
        ssl.create_default_context().wrap_bio(ssl.MemoryBIO(), sent).do_handshake()
    return sent.read()


def start_server(*options, **environment):
    _, most_files = resource.getrlimit(resource.RLIMIT_NOFILE)
    resource.setrlimit(resource.RLIMIT_NOFILE, (min(most_files, 8192), most_files))
    command = [*SERVER, *options]
    server = subprocess.Popen(command, stdout=subprocess.PIPE, env={**os.environ, **environment})
    assert server.stdout.readline().startswith(b"listening on")
    return server


class Player:
    async def connect(self, **how):
        self.heard, self.company, self.was_warned = [], [], False
        self.reader, self.writer = await asyncio.open_connection(
            "127.0.0.1", PORT, limit=1 << 22, **how
        )
        return await self.reader.readline()

    async def command(self, line):
        self.writer.write(f"{line}\n".encode())
        reply = await self.reply()
        assert reply.startswith(b"OK"), reply

    async def reply(self):
        """Returns a reply's last line, and keeps what's heard, learned and warned of before it."""
        while not (reply := await self.reader.readline()).startswith((b"OK", b"ERR")):
            assert reply and not reply.startswith(b"BYE"), reply
            if reply.startswith((b"HEAR", b"LEARN", b"WARN")):
                self.heard.append(reply.decode().rstrip("\n"))
            elif reply.startswith(b"HERE"):
                self.company = reply.decode()[5:].rstrip("\n").split(", ")
        return reply

    async def ask(self, line):
        """Returns a reply's SOUND lines and its last line, and drops all else."""
        self.writer.write(f"{line}\n".encode())
        lines = []
        while not lines or lines[-1].startswith("SOUND"):
            line = (await self.reader.readline()).decode()
            assert line and not line.startswith("BYE"), line
            if line.startswith(("SOUND", "OK", "ERR")):
                lines.append(line.rstrip("\n"))
        return lines

    async def hear(self, count):
        """Waits for that many remarks, without sending anything, and returns them."""
        while len(self.heard) < count:
            line = await self.reader.readline()
            assert line and not line.startswith(b"BYE"), line
            self.was_warned |= line.startswith(b"WARN")
            if line.startswith(b"HEAR"):
                self.heard.append(line.decode().rstrip("\n"))
        heard, self.heard = self.heard, []
        return heard

    async def take_heard(self):
        await self.command("words common")
        heard, self.heard = self.heard, []
        return heard


async def sign_in(line, **how):
    player = Player()
    assert (await player.connect(**how)).startswith(b"HELLO")
    await player.command(line)
    return player


def make_names(count):
    endings = itertools.product(string.ascii_lowercase, repeat=3)
    return ["P" + "".join(ending) for ending in itertools.islice(endings, count)]


async def create_players(names, native):
    players = []
    for at in range(0, len(names), 8):
        lines = [f"create {name} {native} {PASSWORD}" for name in names[at : at + 8]]
        players += await asyncio.gather(*map(sign_in, lines))
    return players


@contextlib.contextmanager
def all_at_once(server):
    """Has all that's sent in the block arrive before the server reads any of it."""
    server.send_signal(signal.SIGSTOP)
    yield
    server.send_signal(signal.SIGCONT)
