#!/usr/bin/env python3
"""Runs the built server with real certificates and handshakes, which a simulation doesn't have."""
import asyncio
import contextlib
import ssl
import subprocess

from certificates import ENCRYPTED, client_hello, make_certificate
from harness import COMMAND, PORT, grid_map, play
from player import PASSWORD

TLS = make_certificate("own")


async def send_raw(data):
    reader, writer = await asyncio.open_connection("127.0.0.1", PORT)
    writer.write(data)
    return reader, writer


async def expect_no_line_before_close(reader):
    received = b""
    with contextlib.suppress(ConnectionResetError):
        while more := await reader.read(4096):
            received += more
    # All that may come is a record of TLS's own, such as an alert.
    assert received == b"" or received.startswith(b"\x15\x03") and len(received) == 7, received


async def learn_gold(server):
    bo = await server.create("bo", "common")
    ann = await server.create("ann", "elvish")
    for line in ["speak elvish", "say gold", "say gold"]:
        await ann.command(line)
    [gold, _] = await bo.command("words elvish")
    assert gold.startswith("WORD In elvish, ") and gold.endswith(" means gold.")
    return gold


async def characters_are_kept(server):
    bo = await server.log_in("bo", ssl=TLS)
    assert await bo.ask("words elvish") == [gold, "OK"]


async def nothing_is_done_without_a_handshake(server):
    line = f"create cy elvish {PASSWORD}"
    bad_hello = "\x16\x03\x01\x00\x04\0\0\0\0"
    for text in [f"{line}\n", "\n", f"{bad_hello}\n{line}\n"]:
        reader, _writer = await send_raw(text.encode())
        await expect_no_line_before_close(reader)
    with contextlib.suppress(ssl.SSLCertVerificationError):
        await server.connect(ssl=make_certificate("other"))
        assert False, "the client trusted the wrong certificate"
    await server.sign_in("cy", line, ssl=TLS)


async def a_guesser_locks_out_nobody_else(server):
    for number in range(5):
        guesser = await server.connect(ssl=TLS, local_addr=("127.0.0.2", 0))
        [reply] = await guesser.ask(f"login ann guess {number}")
        assert reply.startswith("ERR wrong_password"), reply
    await server.log_in("ann", ssl=TLS)


async def stalled_handshakes_delay_nobody(server):
    hello = client_hello()
    stalled = [await send_raw(data) for data in [b"", hello[:40], hello] for _ in range(50)]
    async with asyncio.timeout(5):  # which is less than any of them is given
        bo = await server.log_in("bo", ssl=TLS)
        await bo.command("look")
    for _, writer in stalled:
        writer.close()


async def a_full_house_says_nothing_unencrypted(server):
    # These vanish before their last line arrives, and mustn't keep their places.
    for _ in range(20):
        player = await server.connect(ssl=TLS)
        player.send("quit")
        player.transport.abort()
    await asyncio.sleep(1)

    for _ in range(1000):
        player = await server.connect(ssl=TLS)
        await player.command("help")
    reader, _writer = await send_raw(b"")
    await expect_no_line_before_close(reader)


def a_bad_option_is_named():
    make_certificate("other")
    make_certificate("weak", "rsa:1024")
    for options, wrong, why in [
        ("--cert own.crt", "--key", "missing"),
        ("--key own.key", "--cert", "missing"),
        ("--cert nowhere --key own.key", "--cert", "doesn't exist"),
        ("--cert own.crt --key nowhere", "--key", "doesn't exist"),
        ("--cert . --key own.key", "--cert", "can't be read"),
        ("--cert own.crt --key .", "--key", "can't be read"),
        ("--cert map.json --key own.key", "--cert", "PEM"),
        ("--cert own.crt --key map.json", "--key", "PEM"),
        ("--cert own.key --key own.key", "--cert", "PEM"),
        ("--cert own.crt --key own.crt", "--key", "PEM"),
        ("--cert own.crt --key other.key", "--key", "don't match"),
        ("--cert weak.crt --key weak.key", "--key", "too weak"),
    ]:
        command = COMMAND + options.split()
        ended = subprocess.run(command, capture_output=True, text=True, timeout=60)
        assert ended.returncode == 2 and ended.stdout == "", ended
        [complaint] = [line for line in ended.stderr.splitlines() if line.startswith("error: ")]
        assert complaint.startswith(f"error: {wrong}: ") and why in complaint, ended


settings = {"world": grid_map(side=2), "seconds": 120, "keep_data": True, "stop_cleanly": True}
gold = play(learn_gold, **settings)
a_bad_option_is_named()
for scene in [
    characters_are_kept,
    nothing_is_done_without_a_handshake,
    a_guesser_locks_out_nobody_else,
    stalled_handshakes_delay_nobody,
    a_full_house_says_nothing_unencrypted,
]:
    play(scene, options=ENCRYPTED, **settings)
