"""What the scripts need to try a server that speaks TLS."""
import contextlib
import ssl
import subprocess

ENCRYPTED = ["--cert", "own.crt", "--key", "own.key"]


def make_certificate(name, kind="rsa:2048"):
    """Writes NAME.crt and NAME.key, and returns the settings of a client that trusts only that."""
    command = f"openssl req -x509 -newkey {kind} -nodes -out {name}.crt -keyout {name}.key"
    names = f"-subj /CN={name} -addext subjectAltName=IP:127.0.0.1"
    subprocess.run(f"{command} {names}".split(), check=True, capture_output=True)
    return ssl.create_default_context(cafile=f"{name}.crt")


def client_hello():
    """Returns the first message of a TLS handshake."""
    sent = ssl.MemoryBIO()
    with contextlib.suppress(ssl.SSLWantReadError):
        ssl.create_default_context().wrap_bio(ssl.MemoryBIO(), sent).do_handshake()
    return sent.read()
