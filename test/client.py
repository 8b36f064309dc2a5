# Starts the built server and talks to it, for the scripts in this folder. The test runner sets
# PROGRAM and PORT.
import os
import socket
import subprocess
import zipfile
from contextlib import contextmanager
from pathlib import Path

PORT = int(os.environ["PORT"])


def unpack_data(name):
    """Fills the folder `data` from an archive in this folder, for the next server to open."""
    os.umask(0o077)
    with zipfile.ZipFile(Path(__file__).with_name(name)) as saved:
        saved.extractall()


@contextmanager
def server():
    """Runs the server on the folder `data`, and kills it at the end."""
    command = [os.environ["PROGRAM"], "--listen", f"127.0.0.1:{PORT}", "--data", "data"]
    process = subprocess.Popen(command, stdout=subprocess.PIPE)
    try:
        assert process.stdout.readline().startswith(b"listening"), "the server didn't start"
        yield process
    finally:
        process.kill()
        process.wait()


def connect():
    """Returns a connection that the server has accepted."""
    connection = socket.create_connection(("127.0.0.1", PORT), timeout=120)
    connection.sendall(b"LOAN\n")
    assert connection.recv(100) == b"ERR bad\n"
    return connection


def talk(lines, connection=None):
    """Sends the lines, closes the connection, and returns the lines that came back."""
    with connection or connect() as connection:
        connection.sendall("".join(f"{line}\n" for line in lines).encode())
        connection.shutdown(socket.SHUT_WR)
        return connection.makefile().read().splitlines()


def sweep(name, reads):
    """Sends a sweep whose reads are separated by spaces, and returns the reply to its end."""
    return talk([f"SWEEP {name}", *reads.split(), "DONE"])[1]
