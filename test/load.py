#!/usr/bin/env python3
"""Runs the built server at its limits: full lists, a full lobby and the longest messages."""
import os
import random
import select
import socket
import subprocess
import time
from concurrent.futures import ThreadPoolExecutor

PORT = int(os.environ["PORT"])
TOKEN = "a-token-for-this-script"
MAX_WORDS, CATEGORIES, LOBBY_SIZE, MESSAGE_SIZE = 50_000, 32, 100, 512
FLOOD_SIZE = 8  # A lobby's worth is over three outboxes, but fits in a socket's buffers.
MODERATORS = 50  # Edits that arrive together share a sync of the disk.
SLOW_LINE = "$|@(€+" * 8  # Each symbol can be a letter or a gap.
SLOW_NAME = "l1" * 11  # Each character can be an i or an l.
TAGS = [a + b for a in "fhkmpquvwy" for b in "fhkmpquvwy"]  # No listed word can mask these.


class Client:
    def __init__(self, greeting):
        self.socket = socket.create_connection(("127.0.0.1", PORT), timeout=120)
        self.lines = self.socket.makefile(encoding="utf-8", newline="\n")
        assert self.ask(greeting) == "OK"

    def send(self, line):
        self.socket.sendall(f"{line}\n".encode())

    def read(self, starts=("OK", "ERR")):
        for line in self.lines:
            if line.startswith(starts):
                return line.removesuffix("\n")
        raise EOFError("the server closed the connection")

    def ask(self, line):
        self.send(line)
        return self.read()


def timed(label, work):
    started = time.monotonic()
    work()
    print(f"{label}: {time.monotonic() - started:.3f} s")


def make_edits(commands):
    moderator = Client(f"MOD {TOKEN}")
    for command in commands:
        assert moderator.ask(command) == "OK", command


def fill_lists():
    # Most of the words are as long as they can be. The others are short and use few letters, so
    # that an ambiguous message keeps many of them in play at once.
    rng, words = random.Random(1), set()
    while len(words) < MAX_WORDS - 1:
        letters, size = ("abcdeilst", rng.randint(4, 8)) if len(words) < 5000 else ("abcdeilst", 64)
        words.add("".join(rng.choices(letters, k=size)))

    commands = ["BLOCK c0 noob"]
    commands += [f"BLOCK c{i % CATEGORIES} {word}" for i, word in enumerate(sorted(words))]
    commands += [f"ALLOW {'i ' * 29}x{i:05}" for i in range(MAX_WORDS)]
    with ThreadPoolExecutor(MODERATORS) as pool:
        list(pool.map(make_edits, [commands[i::MODERATORS] for i in range(MODERATORS)]))


def read_lists():
    moderator = Client(f"MOD {TOKEN}")
    assert moderator.ask("BLOCK c0 another").startswith("ERR lists_full")
    assert moderator.ask("BLOCKWORD c0 another").startswith("ERR lists_full")
    assert moderator.ask("BLOCKWORD c0 noob") == "OK"
    assert moderator.ask("ALLOW another").startswith("ERR lists_full")
    assert moderator.ask("LIST") == f"OK {2 * MAX_WORDS}"
    for _ in range(2 * MAX_WORDS):
        moderator.read(("BLOCK", "ALLOW"))


def join_lobby():
    # Each player shows the categories of their number's bits, so the odd ones see "noob".
    players = [Client(f"JOIN red p_{i}") for i in range(LOBBY_SIZE)]
    for i, player in enumerate(players):
        for bit in range(7):
            if i >> bit & 1:
                assert player.ask(f"SHOW c{bit}") == "OK"
    return players


def everyone_speaks(players):
    message = "n o 0 b, oh ".ljust(MESSAGE_SIZE, "m")
    for player in players:
        player.send(f"SAY {message}")
    for i, player in enumerate(players):
        wanted = message if i % 2 else message.replace("n o 0 b", "* * * *")
        assert all(player.read("MSG").endswith(f" {wanted}") for _ in players)


def everyone_floods(lobby, char):
    players = [Client(f"JOIN {lobby} p_{i}") for i in range(LOBBY_SIZE)]
    flood = "\n".join([f"SAY {char * (MESSAGE_SIZE // len(char.encode()))}"] * FLOOD_SIZE)

    def hear_everyone(player):
        for _ in range(LOBBY_SIZE * FLOOD_SIZE):
            line = player.read(("MSG", "ERR"))
            assert line.startswith("MSG"), line

    for player in players:
        player.send(flood)
    with ThreadPoolExecutor(LOBBY_SIZE) as pool:
        list(pool.map(hear_everyone, players))


def read_while_slowed():
    players = [Client(f"JOIN brisk p_{i}") for i in range(32)]
    slowed, speakers = players[0], players[2:]

    def hear_everyone(player):
        for _ in range(70 + 50 * len(speakers)):
            line = player.read(("MSG", "ERR", "LEFT"))
            assert line.startswith("MSG"), line

    with ThreadPoolExecutor(len(players)) as pool:
        heard = pool.map(hear_everyone, players)
        slowed.send("\n".join(["SAY gg"] * 70))
        time.sleep(0.5)
        for speaker in speakers:
            speaker.send("\n".join([f"SAY {'z' * MESSAGE_SIZE}"] * 50))
        list(heard)


def say_awkwardly(player, piece):
    message = piece * (MESSAGE_SIZE // len(piece.encode()))
    player.send(f"SAY {message}")
    assert len(player.read("MSG").split(" ", 2)[2]) == len(message)


def read_trial(moderator):
    count = int(moderator.read().removeprefix("OK "))
    return [moderator.read(("COPY", "BY")) for _ in range(count)]


def try_awkwardly(lobby, piece):
    message = piece * (MESSAGE_SIZE // len(piece.encode()))
    moderator, player = Client(f"MOD {TOKEN}"), Client(f"JOIN {lobby} p")
    moderator.send(f"TRY {message}")
    player.send(f"SAY {message}")
    assert read_trial(moderator)[0] == player.read("MSG").replace("MSG p", "COPY", 1)


def chat_during_slow_trial():
    moderator, player = Client(f"MOD {TOKEN}"), Client("JOIN quiet p")
    moderator.send(f"TRY {SLOW_LINE}")
    for _ in range(5):
        time.sleep(0.01)
        player.send("SAY hi")
        assert player.read("MSG") == "MSG p hi"
    assert not select.select([moderator.socket], [], [], 0)[0], "the player waited for the TRY"
    print(f"entries that masked the slow line: {len(read_trial(moderator)) - 1}")


def read_roll(player):
    count = int(player.read().removeprefix("OK "))
    lines = [player.read("") for _ in range(count)]
    assert all(line.startswith("HERE ") for line in lines), lines
    return [line.removeprefix("HERE ") for line in lines]


def join_with_slow_names():
    return [Client(f"JOIN slow {SLOW_NAME}{tag}") for tag in TAGS]


def change_lobby_during_slow_who(players):
    asker, leaver, bystander = players[0], players.pop(1), Client("JOIN calm p")
    assert asker.ask("FILTERS").startswith("OK")  # This reads past the JOINED lines.
    asker.send("WHO")
    time.sleep(0.01)
    bystander.send("SAY hi")
    assert bystander.read("MSG") == "MSG p hi"
    assert leaver.ask("QUIT") == "OK"
    assert asker.read(("LEFT", "OK")).startswith("LEFT"), "the others waited for the WHO"
    players.append(Client("JOIN slow new_noob"))
    assert asker.read(("JOINED", "OK")) == "JOINED new_****", "the others waited for the WHO"
    names = read_roll(asker)
    assert [name[-2:] for name in names[:-1]] == TAGS[:1] + TAGS[2:]
    assert names[-1] == "new_****"


def everyone_asks_who(players):
    for player in players:
        player.send("WHO")
    for player in players:
        assert read_roll(player) == [f"p_{i}" for i in range(LOBBY_SIZE)]


def quickest_of_three(lobby, piece):
    player, times = Client(f"JOIN {lobby} p"), []
    for _ in range(3):
        started = time.monotonic()
        say_awkwardly(player, piece)
        times.append(time.monotonic() - started)
    return min(times)


def compare_flags_with_emoji():
    emoji, flags = quickest_of_three("emoji", "🎉"), quickest_of_three("flags", "🇦🇹🇧🇪🇨🇱🇩🇪🇪🇸🇮🇹🇱🇹🇸🇮")
    print(f"a message of emoji: {emoji:.3f} s, and of flags: {flags:.3f} s")
    assert flags < 2 * emoji + 0.1  # The margin is for a busy machine.


server = subprocess.Popen(
    [os.environ["PROGRAM"], "--listen", f"127.0.0.1:{PORT}"],
    env={**os.environ, "MODERATORS": f"mia:{TOKEN}"},
    stdout=subprocess.PIPE,
    stderr=open("server.log", "w"),
)
try:
    assert server.stdout.readline().startswith(b"listening")
    make_edits(["BLOCK c0 noob"])
    # The first is scanned within a task's turn, and the others are paused partway.
    for i, char in enumerate(["🎉", "z", "n"]):
        timed(f"a flood of {char!a} from each player", lambda: everyone_floods(f"blue{i}", char))
    timed("bursts, while one player is slowed", read_while_slowed)
    timed("filling the lists", fill_lists)
    timed("reading them back", read_lists)
    compare_flags_with_emoji()
    lobby = join_lobby()
    timed("a message from each player", lambda: everyone_speaks(lobby))
    timed("a WHO from each player", lambda: everyone_asks_who(lobby))
    crowd = join_with_slow_names()
    timed("a slow WHO, as its lobby changes", lambda: change_lobby_during_slow_who(crowd))
    for awkward in ["1", "1 ", "|", "i ", "$1|@(3+", "1'll ", "\ufdfa", "\u0301"]:
        timed(f"a message of {awkward!a}", lambda: say_awkwardly(lobby[0], awkward))
    stretched = "1 " * 64 + "1" * (MESSAGE_SIZE - 128)
    timed("a message with a long ending", lambda: say_awkwardly(lobby[0], stretched))
    for i, awkward in enumerate(["1 ", "i ", "$1|@(3+", "n o 0 b ", "\ufdfa"]):
        timed(f"a TRY of {awkward!a}", lambda: try_awkwardly(f"green{i}", awkward))
    timed("a slow TRY, beside chat", chat_during_slow_trial)
    server.terminate()
    assert server.wait(30) == 0
finally:
    server.kill()
