#!/usr/bin/env python3
"""Types into the built program, $PROGRAM, on a terminal of its own."""
import fcntl
import os
import pty
import select
import struct
import subprocess
import tempfile
import termios

PROGRAM = os.environ["PROGRAM"]
EXAMPLE = os.path.join(os.path.dirname(os.path.abspath(__file__)), "../examples/documentary.txt")
BROADCAST = os.path.join(os.path.dirname(EXAMPLE), "broadcast.txt")
LEAVE_SCREEN = b"\x1b[?1049l"


def read_some(terminal):
    """Returns the program's next output, or nothing once it has ended."""
    assert select.select([terminal], [], [], 30)[0], "the program has gone quiet"
    try:
        return os.read(terminal, 65536)
    except OSError:  # This is how Linux reports the end of a terminal.
        return b""


def run(command, keys):
    """Types the keys once the picker is up. Returns the exit code, and what was printed after it."""
    child, terminal = pty.fork()
    if child == 0:
        fcntl.ioctl(0, termios.TIOCSWINSZ, struct.pack("HHHH", 24, 80, 0, 0))
        os.execvpe(command[0], command, {**os.environ, "TERM": "xterm"})

    output = b""
    while b"cancel" not in output:
        chunk = read_some(terminal)
        assert chunk, f"the picker didn't appear: {output}"
        output += chunk

    os.write(terminal, keys.encode())
    while chunk := read_some(terminal):
        output += chunk

    os.close(terminal)
    code = os.waitstatus_to_exitcode(os.waitpid(child, 0)[1])
    return code, output.split(LEAVE_SCREEN)[1].decode().strip()


def check(command, keys, expected):
    result = run(command, keys)
    assert result == expected, f"{keys!r} gave {result}, and not {expected}"


check([PROGRAM, EXAMPLE], "credits\r", (0, "48552"))
check([PROGRAM, EXAMPLE], "10203\r", (0, "1861"))
check([PROGRAM, EXAMPLE], "20000\r", (0, "3598"))
check([PROGRAM, EXAMPLE], "10203\x1b[D\x1b[D\x15500\r", (0, "150"))
check([PROGRAM, EXAMPLE], "10275\r\x03", (130, ""))

# Only the frame number goes down a pipe, and the screen stays on the terminal.
captured = ["sh", "-c", 'frame=$("$0" "$1"); echo "$? <$frame>"', PROGRAM, EXAMPLE]
check(captured, "credits\r", (0, "0 <48552>"))
check(captured, "credits\x1b", (0, "130 <>"))

# One jump's number is the next one's playhead, as in README.md's script.
step = ["sh", "-c", 'frame=$("$0" --at "$2" "$1") && echo "$frame"', PROGRAM, BROADCAST]
at = "0"
for typed, landing in [("0", "2698"), ("+100000", "20680"), ("–100000", "2698"), ("-13000", "0")]:
    check(step + [at], typed + "\r", (0, landing))
    at = landing

for wrong in ["52149", "-1", "1:00"]:
    refused = subprocess.run([PROGRAM, BROADCAST, "--at", wrong], capture_output=True, text=True)
    assert refused.returncode == 2 and refused.stdout == "" and "--at" in refused.stderr, refused

# A pre-roll moves the jump to a marker, and not to a typed frame.
early = [PROGRAM, "--pre-roll", "60", BROADCAST]
for typed, landing in [("music", "4499"), ("bars", "0"), ("10203", "4559")]:
    check(early, typed + "\r", (0, landing))

for wrong in ["1801", "-1", "2s"]:
    command = [PROGRAM, BROADCAST, "--pre-roll", wrong]
    refused = subprocess.run(command, capture_output=True, text=True)
    assert (refused.returncode, refused.stdout) == (2, "") and "--pre-roll" in refused.stderr

usage = subprocess.run([PROGRAM, "--help"], capture_output=True, text=True, check=True).stdout
for topic in ["start 00:58:30;00", "midnight", "earliest hour", "--at N", "+10", "--pre-roll N"]:
    assert topic in usage, f"--help doesn't mention {topic}"

# A terminal sends a curly quote as three bytes, and either kind finds the other.
with tempfile.NamedTemporaryFile("w", encoding="utf-8") as pasted_names:
    pasted_names.write("00:00:10;00 Tom's take two\n00:00:20;00 Tom’s take\n")
    pasted_names.flush()
    check([PROGRAM, pasted_names.name], "Tom's take\r", (0, "600"))
    check([PROGRAM, pasted_names.name], "Tom’s take two\r", (0, "300"))

# A number after a zero, a slash, a capital and a name that isn't ASCII each leave the first on top.
for first, second, typed in [
    ("Take 01", "Take 10", "take 1"),
    ("Music in (L/R)", "Musical interlude", "music in"),
    ("Voiceover", "VoiceOver", "Voiceover"),
    ("Interview Иван", "Interview Robert", "interview"),
]:
    with tempfile.NamedTemporaryFile("w", encoding="utf-8") as rivals:
        rivals.write(f"00:00:10;00 {first}\n00:00:20;00 {second}\n")
        rivals.flush()
        check([PROGRAM, rivals.name], typed + "\r", (0, "300"))

# The warning about a list with only colons doesn't go down the pipe, and moves no frame.
with tempfile.NamedTemporaryFile("w") as colons:
    colons.write("# reel 1; rough\n01:00:00:00 Start; bars\n01:10:00:00 Act 2\n")
    colons.flush()
    check(captured[:-1] + [colons.name], "act\r", (0, "0 <125874>"))

# A list far longer than any timeline's, with a marker in every second of the day.
with tempfile.NamedTemporaryFile("w") as day:
    for second in range(24 * 3600):
        day.write(f"{second // 3600:02}:{second // 60 % 60:02}:{second % 60:02};29 Shot {second}\n")

    day.flush()

    # A development build notes on standard error when a search takes over 100 ms, as these may.
    quiet = ["sh", "-c", 'exec "$0" "$1" 2>/dev/null', PROGRAM, day.name]
    check(quiet, "shot 86399\r", (0, "2589407"))
    check(quiet, "23590000\r", (0, "2587610"))
    longest = ["sh", "-c", 'exec "$0" --pre-roll 1800 "$1" 2>/dev/null', PROGRAM, day.name]
    check(longest, "shot 86399\r", (0, "2587607"))

    # Its start comes last, after every marker that has to be inside it.
    day.write("start 00:00:00;29\n")
    day.flush()
    stepping = ["sh", "-c", 'exec "$0" --at 2589378 "$1" 2>/dev/null', PROGRAM, day.name]
    check(stepping, "-23595900\r", (0, "0"))

# The order of the words still decides between two names of several thousand bytes.
with tempfile.NamedTemporaryFile("w") as pair:
    filler = " note" * 600
    pair.write(f"00:00:10;00 Scene 1 take 2{filler}\n00:00:30;00 Scene 2 take 1{filler}\n")
    pair.flush()
    pasted = f"\x1b[200~Scene 2 take 1{filler}\x1b[201~\r"
    check(["sh", "-c", 'exec "$0" "$1" 2>/dev/null', PROGRAM, pair.name], pasted, (0, "900"))

# A name of 160 KB is drawn from its far end, which is what matched.
with tempfile.NamedTemporaryFile("w", encoding="utf-8") as huge:
    filler = "note é " * 20_000
    huge.write(f"00:00:10;00 {filler}take 1\n00:00:20;00 {filler}take 2\n")
    huge.flush()
    check(["sh", "-c", 'exec "$0" "$1" 2>/dev/null', PROGRAM, huge.name], "take 2\r", (0, "600"))
