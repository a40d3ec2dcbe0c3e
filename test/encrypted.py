#!/usr/bin/env python3
"""Runs the built server with real certificates and handshakes, which a simulation doesn't have."""
import asyncio
import contextlib
import ssl
import subprocess

from client import (
    PASSWORD, PORT, SERVER, Player, client_hello, make_certificate, sign_in, start_server,
    write_map,
)

ENCRYPTED = ["--cert", "own.crt", "--key", "own.key"]
TLS = make_certificate("own")


def with_server(options, scene):
    server = start_server(*options)
    try:
        result = asyncio.run(asyncio.wait_for(scene, 120))
        server.terminate()
        assert server.wait(10) == 0
        return result
    finally:
        server.kill()


async def send_raw(data):
    reader, writer = await asyncio.open_connection("127.0.0.1", PORT)
    writer.write(data)
    return reader, writer


async def expect_no_line_before_close(reader):
    received = b""
    with contextlib.suppress(ConnectionResetError):
        while more := await reader.read(4096):
            received += more
    # All that may come is a record of TLS's own, such as an alert.
    assert received == b"" or received.startswith(b"\x15\x03") and len(received) == 7, received


async def first_word_learned(player):
    player.writer.write(b"words elvish\n")
    return await player.reader.readline()


async def learn_gold():
    bo = await sign_in(f"create bo common {PASSWORD}")
    ann = await sign_in(f"create ann elvish {PASSWORD}")
    for line in ["speak elvish", "say gold", "say gold"]:
        await ann.command(line)
    await bo.take_heard()
    return await first_word_learned(bo)


async def characters_are_kept(gold):
    assert gold.startswith(b"WORD In elvish, ") and gold.endswith(b" means gold.\n")
    assert await first_word_learned(await sign_in(f"login bo {PASSWORD}", ssl=TLS)) == gold


async def nothing_is_done_without_a_handshake():
    line = f"create cy elvish {PASSWORD}"
    bad_hello = "\x16\x03\x01\x00\x04\0\0\0\0"
    for text in [f"{line}\n", "\n", f"{bad_hello}\n{line}\n"]:
        reader, _writer = await send_raw(text.encode())
        await expect_no_line_before_close(reader)
    with contextlib.suppress(ssl.SSLCertVerificationError):
        await Player().connect(ssl=make_certificate("other"))
        assert False, "the client trusted the wrong certificate"
    await sign_in(line, ssl=TLS)


async def a_guesser_locks_out_nobody_else():
    for number in range(5):
        guesser = Player()
        await guesser.connect(ssl=TLS, local_addr=("127.0.0.2", 0))
        guesser.writer.write(f"login ann guess {number}\n".encode())
        assert (await guesser.reply()).startswith(b"ERR wrong_password")
    await sign_in(f"login ann {PASSWORD}", ssl=TLS)


async def stalled_handshakes_delay_nobody():
    hello = client_hello()
    stalled = [await send_raw(data) for data in [b"", hello[:40], hello] for _ in range(50)]
    async with asyncio.timeout(5):  # which is less than any of them is given
        bo = await sign_in(f"login bo {PASSWORD}", ssl=TLS)
        await bo.command("look")
    for _, writer in stalled:
        writer.close()


async def a_full_house_says_nothing_unencrypted():
    # These vanish before their last line arrives, and mustn't keep their places.
    for _ in range(20):
        player = Player()
        await player.connect(ssl=TLS)
        player.writer.write(b"quit\n")
        player.writer.transport.abort()
    await asyncio.sleep(1)

    house = [Player() for _ in range(1000)]
    for player in house:
        await player.connect(ssl=TLS)
        await player.command("help")
    reader, _writer = await send_raw(b"")
    await expect_no_line_before_close(reader)


def a_bad_option_is_named():
    make_certificate("other")
    make_certificate("weak", "rsa:1024")
    for options, wrong, why in [
        ("--cert own.crt", "--key", "missing"),
        ("--key own.key", "--cert", "missing"),
        ("--cert nowhere --key own.key", "--cert", "doesn't exist"),
        ("--cert own.crt --key nowhere", "--key", "doesn't exist"),
        ("--cert . --key own.key", "--cert", "can't be read"),
        ("--cert own.crt --key .", "--key", "can't be read"),
        ("--cert map.json --key own.key", "--cert", "PEM"),
        ("--cert own.crt --key map.json", "--key", "PEM"),
        ("--cert own.key --key own.key", "--cert", "PEM"),
        ("--cert own.crt --key own.crt", "--key", "PEM"),
        ("--cert own.crt --key other.key", "--key", "don't match"),
        ("--cert weak.crt --key weak.key", "--key", "too weak"),
    ]:
        ended = subprocess.run(SERVER + options.split(), capture_output=True, text=True, timeout=60)
        assert ended.returncode == 2 and ended.stdout == "", ended
        [complaint] = [line for line in ended.stderr.splitlines() if line.startswith("error: ")]
        assert complaint.startswith(f"error: {wrong}: ") and why in complaint, ended


def main():
    write_map(side=2)
    a_bad_option_is_named()
    gold = with_server([], learn_gold())
    with_server(ENCRYPTED, characters_are_kept(gold))
    with_server(ENCRYPTED, nothing_is_done_without_a_handshake())
    with_server(ENCRYPTED, a_guesser_locks_out_nobody_else())
    with_server(ENCRYPTED, stalled_handshakes_delay_nobody())
    with_server(ENCRYPTED, a_full_house_says_nothing_unencrypted())


main()
