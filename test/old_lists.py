#!/usr/bin/env python3
"""Opens lists that were saved by 42b4526, which spelled every entry in Latin letters."""
import os
import socket
import subprocess
import tarfile
from pathlib import Path

PORT = int(os.environ["PORT"])
TOKEN = "a-token-for-this-script"
LISTED = [
    "BLOCKWORD drugs 420",
    "BLOCK hate 1488",
    "BLOCKWORD hate 88",
    "BLOCKWORD mean бот",
    "BLOCKWORD sexual 69",
    "BLOCK slur гей",
    "BLOCKWORD swear πίπα",
    "BLOCK swear бля",
    "BLOCK swear ебать",
]
CLEAN = [
    "вот так", "поздравляю", "надо успевать", "my parents are different", "Νίνα",
    "it costs $6.99", "4200 gold", "42,000 xp", "8,888", "6.9", "1,420", "214880",
]
MASKED = {
    "БОТ": "***", "б\x6fт": "***", "б л я": "* * *", "\x72\x65й": "***", "ΠΙΠΑ": "****",
    "420.": "***.", "69, lol": "**, lol", "4 2 0": "* * *", "14/88": "*****", "xX1488Xx": "xX****Xx",
}


def talk(*commands):
    with socket.create_connection(("127.0.0.1", PORT), timeout=60) as client:
        client.sendall("".join(f"{line}\n" for line in [*commands, "QUIT"]).encode())
        return client.makefile(encoding="utf-8").read().splitlines()


with tarfile.open(Path(__file__).with_name("old_lists.tar.xz")) as archive:
    archive.extractall("old")

server = subprocess.Popen(
    [os.environ["PROGRAM"], "--listen", f"127.0.0.1:{PORT}"],
    env={**os.environ, "MODERATORS": f"mia:{TOKEN}", "DATA": "old/data"},
    stdout=subprocess.PIPE,
)
try:
    assert server.stdout.readline().startswith(b"listening")
    assert talk(f"MOD {TOKEN}", "LIST") == ["OK", f"OK {len(LISTED)}", *LISTED, "OK"]
    for i, text in enumerate([*CLEAN, *MASKED]):
        message, after = talk(f"JOIN lobby{i} p", f"SAY {text}")[2:4]
        assert message == f"MSG p {MASKED.get(text, text)}", message
        assert after.startswith("WITHHELD") == (text in MASKED), text
finally:
    server.kill()
