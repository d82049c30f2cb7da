#!/usr/bin/env python3
"""Checks the exit codes of a server that can't start, and that it leaves a running one alone."""
import os
import socket
import subprocess

PORT = int(os.environ["PORT"])
TOKEN = "a-token-for-this-script"
UNSET = {name: value for name, value in os.environ.items() if name != "MODERATORS"}
SETTINGS = {**UNSET, "MODERATORS": f"mia:{TOKEN}", "DATA": "data"}


def command(port):
    return [os.environ["PROGRAM"], "--listen", f"127.0.0.1:{port}"]


def exit_code(settings):
    return subprocess.run(command(PORT + 1), env=settings, timeout=60).returncode


def talk(*commands):
    with socket.create_connection(("127.0.0.1", PORT), timeout=60) as client:
        client.sendall("".join(f"{line}\n" for line in [*commands, "QUIT"]).encode())
        return client.makefile(encoding="utf-8").read().splitlines()


assert exit_code(UNSET) == 2

server = subprocess.Popen(command(PORT), env=SETTINGS, stdout=subprocess.PIPE)
try:
    assert server.stdout.readline().startswith(b"listening")
    assert exit_code(SETTINGS) == 3
    replies = talk(f"MOD {TOKEN}", "BLOCK mean noob", "LIST")
    assert replies == ["OK", "OK", "OK 1", "BLOCK mean noob", "OK"], replies
finally:
    server.kill()
