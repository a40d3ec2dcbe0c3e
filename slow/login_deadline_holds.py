#!/usr/bin/env python3
"""Waits out the five minutes on real sockets, whose buffers and handshakes a simulation lacks.
Run it in an empty folder, with PROGRAM and PORT set as for test/, and `plain` or `encrypted`."""
import contextlib
import pathlib
import socket
import sys
import time
from concurrent.futures import ThreadPoolExecutor

sys.path.append(str(pathlib.Path(__file__).parent.parent / "test"))
from certificates import ENCRYPTED, client_hello, make_certificate
from harness import PORT, grid_map, running
from player import PASSWORD

TLS = make_certificate("own") if sys.argv[1] == "encrypted" else None
TOO_LONG = b"BYE You took too long to log in.\n"


class Client:
    def __init__(self, begins_at=0):
        self.socket = socket.socket()
        self.socket.settimeout(10)
        self.socket.setsockopt(socket.SOL_SOCKET, socket.SO_RCVBUF, 4096)
        self.socket.connect(("127.0.0.1", PORT))
        self.opened, self.port = time.monotonic(), self.socket.getsockname()[1]
        if TLS and begins_at is not None:
            self.wait_until(begins_at)
            self.socket = TLS.wrap_socket(self.socket, server_hostname="127.0.0.1")

    def wait_until(self, second):
        time.sleep(max(0, self.opened + second - time.monotonic()))

    def stop_sending(self):
        if not TLS:
            return self.socket.shutdown(socket.SHUT_WR)
        self.socket.setblocking(False)
        with contextlib.suppress(OSError):  # The server hasn't finished.
            self.socket.unwrap()

    def is_held(self):
        """Whether the server still has its end open, which a client that's behind can't tell."""
        ends = [f"0100007F:{PORT:04X}", f"0100007F:{self.port:04X}"]
        rows = map(str.split, pathlib.Path("/proc/net/tcp").read_text().splitlines())
        return any(row[1:3] == ends and row[9] != "0" for row in rows)

    def expect_close_on_time(self):
        self.wait_until(299)
        assert self.is_held()
        self.wait_until(301)
        assert not self.is_held()


def keeps_sending(data, begins_at=0):
    client = Client(begins_at)
    for second in range(50, 300, 50):
        client.wait_until(second)
        client.socket.sendall(data)
    client.expect_close_on_time()
    assert client.socket.makefile("rb").read().endswith(TOO_LONG)


def reads_slowly(lines, last_line=b"", stops_sending=False):
    client = Client()
    client.wait_until(280)
    client.socket.sendall(b"help\n" * lines + last_line)
    if stops_sending:
        client.stop_sending()
    with contextlib.suppress(OSError):
        for second in range(281, 301):
            client.wait_until(second)
            socket.socket.recv(client.socket, 2048)  # TLS would read a whole record
    client.wait_until(301)
    assert not client.is_held()


def stalls_in_handshake():
    client = Client(begins_at=None)
    for at, byte in enumerate(client_hello()[:29]):
        client.wait_until(10 * at)
        client.socket.sendall(bytes([byte]))
    client.expect_close_on_time()
    with contextlib.suppress(ConnectionResetError):
        assert client.socket.recv(4096) == b""


def logs_in_late():
    client = Client()
    client.wait_until(290)
    client.socket.sendall(f"create ann common {PASSWORD}\n".encode())
    client.wait_until(303)
    client.socket.sendall(b"quit\n")
    assert client.socket.makefile("rb").read().endswith(b"OK Welcome, Ann.\nBYE Farewell.\n")


def main():
    clients = [
        *[(keeps_sending, data) for data in [b"\n", b"help\n", b"a"]],
        (keeps_sending, b"\n", 200),
        (reads_slowly, 1_000),
        (reads_slowly, 1_000, b"quit\n"),
        (reads_slowly, 1_000, b"a" * 600),
        (reads_slowly, 1_000, b"", True),
        (reads_slowly, 25_000),
        (logs_in_late,),
        *([(stalls_in_handshake,)] if TLS else []),
    ]
    with running(grid_map(side=2), ENCRYPTED if TLS else []):
        with ThreadPoolExecutor(len(clients)) as pool:
            for outcome in [pool.submit(*client) for client in clients]:
                outcome.result()


main()
