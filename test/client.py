# Starts the built server and talks to it, for the scripts in this folder. The test runner sets
# PROGRAM and PORT.
import os
import socket
import subprocess
from contextlib import contextmanager

PORT = int(os.environ["PORT"])


@contextmanager
def server():
    """Runs the server on the folder `data`, and kills it at the end."""
    command = [os.environ["PROGRAM"], "--listen", f"127.0.0.1:{PORT}", "--data", "data"]
    process = subprocess.Popen(command, stdout=subprocess.PIPE)
    try:
        assert process.stdout.readline().startswith(b"listening"), "the server didn't start"
        yield process
    finally:
        process.kill()
        process.wait()


def connect():
    """Returns a connection that the server has accepted."""
    connection = socket.create_connection(("127.0.0.1", PORT), timeout=120)
    connection.sendall(b"LOAN\n")
    assert connection.recv(100) == b"ERR bad\n"
    return connection


def talk(lines, connection=None):
    """Sends the lines, closes the connection, and returns the lines that came back."""
    with connection or connect() as connection:
        connection.sendall("".join(f"{line}\n" for line in lines).encode())
        connection.shutdown(socket.SHUT_WR)
        return connection.makefile().read().splitlines()
