#!/usr/bin/env python3
"""Types into the built program, $PROGRAM, on a terminal of its own."""
import contextlib
import fcntl
import os
import pty
import select
import struct
import subprocess
import tempfile
import termios

PROGRAM = os.environ["PROGRAM"]
EXAMPLE = os.path.join(os.path.dirname(os.path.abspath(__file__)), "../examples/documentary.txt")
BROADCAST = os.path.join(os.path.dirname(EXAMPLE), "broadcast.txt")
LEAVE_SCREEN = b"\x1b[?1049l"


def read_some(terminal):
    """Returns the program's next output, or nothing once it has ended."""
    assert select.select([terminal], [], [], 30)[0], "the program has gone quiet"
    try:
        return os.read(terminal, 65536)
    except OSError:  # This is how Linux reports the end of a terminal.
        return b""


def start(command):
    """Returns the program's process id, and its terminal."""
    child, terminal = pty.fork()
    if child == 0:
        fcntl.ioctl(0, termios.TIOCSWINSZ, struct.pack("HHHH", 24, 80, 0, 0))
        os.execvpe(command[0], command, {**os.environ, "TERM": "xterm"})

    return child, terminal


def finish(child, terminal):
    """Waits for the program to end. Returns its exit code, and the rest of its output."""
    output = b""
    while chunk := read_some(terminal):
        output += chunk

    os.close(terminal)
    return os.waitstatus_to_exitcode(os.waitpid(child, 0)[1]), output


def run(command, keys):
    """Types the keys once the picker is up. Returns the exit code, and what's printed after it."""
    child, terminal = start(command)
    output = b""
    while b"cancel" not in output:
        chunk = read_some(terminal)
        assert chunk, f"the picker didn't appear: {output}"
        output += chunk

    os.write(terminal, keys.encode())
    code, output = finish(child, terminal)
    return code, output.split(LEAVE_SCREEN)[1].decode().strip()


def check(command, keys, expected):
    result = run(command, keys)
    assert result == expected, f"{keys!r} gave {result}, and not {expected}"


def check_refused(option, value):
    refused = subprocess.run([PROGRAM, BROADCAST, option, value], capture_output=True, text=True)
    assert (refused.returncode, refused.stdout) == (2, "") and option in refused.stderr, refused


def captured(path):
    """The program with its output going down a pipe. It then shows the exit code and the output."""
    return ["sh", "-c", 'frame=$("$0" "$1"); echo "$? <$frame>"', PROGRAM, path]


def quiet(*arguments):
    """The program without its standard error, where a development build notes a slow search."""
    return ["sh", "-c", 'exec "$0" "$@" 2>/dev/null', PROGRAM, *arguments]


@contextlib.contextmanager
def marker_list(text):
    """Gives the path of a temporary file that has the text."""
    with tempfile.NamedTemporaryFile("w", encoding="utf-8") as file:
        file.write(text)
        file.flush()
        yield file.name


def test_names_and_timecodes():
    check([PROGRAM, EXAMPLE], "credits\r", (0, "48552"))
    check([PROGRAM, EXAMPLE], "10203\r", (0, "1861"))
    check([PROGRAM, EXAMPLE], "20000\r", (0, "3598"))
    check([PROGRAM, EXAMPLE], "10203\x1b[D\x1b[D\x15500\r", (0, "150"))
    check([PROGRAM, EXAMPLE], "10275\r\x03", (130, ""))


def test_only_the_number_goes_down_a_pipe():
    check(captured(EXAMPLE), "credits\r", (0, "0 <48552>"))
    check(captured(EXAMPLE), "credits\x1b", (0, "130 <>"))

    # The warning about a list with only colons stays on the terminal too, and moves no frame.
    with marker_list("# reel 1; rough\n01:00:00:00 Start; bars\n01:10:00:00 Act 2\n") as colons:
        check(captured(colons), "act\r", (0, "0 <125874>"))


def test_one_jump_is_the_next_playhead():
    # This is what README.md's script does.
    step = ["sh", "-c", 'frame=$("$0" --at "$2" "$1") && echo "$frame"', PROGRAM, BROADCAST]
    jumps = [("0", "2698"), ("+100000", "20680"), ("–100000", "2698"), ("-13000", "0")]
    at = "0"
    for typed, landing in jumps:
        check(step + [at], typed + "\r", (0, landing))
        at = landing


def test_a_pre_roll_moves_a_marker_and_not_a_typed_frame():
    for typed, landing in [("music", "4499"), ("bars", "0"), ("10203", "4559")]:
        check([PROGRAM, "--pre-roll", "60", BROADCAST], typed + "\r", (0, landing))


def test_standard_input_has_to_be_the_terminal():
    with marker_list("00:00:10.25 Door\n") as door:
        check([PROGRAM, door], "door\r", (0, "325"))
        child, terminal = start(["sh", "-c", 'exec "$0" "$1" < "$1"', PROGRAM, door])
        code, output = finish(child, terminal)

    assert code == 1 and output.startswith(b"jumper: can't use the terminal"), (code, output)
    assert len(output.splitlines()) == 1, output


def test_wrong_options():
    for wrong in ["52149", "-1", "1:00"]:
        check_refused("--at", wrong)

    for wrong in ["1801", "-1", "2s"]:
        check_refused("--pre-roll", wrong)


def test_help():
    usage = subprocess.run([PROGRAM, "--help"], capture_output=True, text=True, check=True).stdout
    topics = ["start 00:58:30;00", "midnight", "earliest hour", "--at N", "+10", "--pre-roll N"]
    for topic in topics:
        assert topic in usage, f"--help doesn't mention {topic}"


def test_curly_quotes():
    # A terminal sends a curly quote as three bytes, and either kind finds the other.
    with marker_list("00:00:10;00 Tom's take two\n00:00:20;00 Tom’s take\n") as pasted_names:
        check([PROGRAM, pasted_names], "Tom's take\r", (0, "600"))
        check([PROGRAM, pasted_names], "Tom’s take two\r", (0, "300"))


def test_the_order_of_names():
    # A number after a zero, a slash, a capital and Cyrillic letters each leave the first on top.
    for first, second, typed in [
        ("Take 01", "Take 10", "take 1"),
        ("Music in (L/R)", "Musical interlude", "music in"),
        ("Voiceover", "VoiceOver", "Voiceover"),
        ("Interview Иван", "Interview Robert", "interview"),
    ]:
        with marker_list(f"00:00:10;00 {first}\n00:00:20;00 {second}\n") as rivals:
            check([PROGRAM, rivals], typed + "\r", (0, "300"))


def test_a_marker_in_every_second_of_the_day():
    shots = "".join(
        f"{second // 3600:02}:{second // 60 % 60:02}:{second % 60:02};29 Shot {second}\n"
        for second in range(24 * 3600)
    )
    with marker_list(shots) as day:
        check(quiet(day), "shot 86399\r", (0, "2589407"))
        check(quiet(day), "23590000\r", (0, "2587610"))
        check(quiet("--pre-roll", "1800", day), "shot 86399\r", (0, "2587607"))

    # Its start comes last, after every marker that has to be inside it.
    with marker_list(shots + "start 00:00:00;29\n") as day:
        check(quiet("--at", "2589378", day), "-23595900\r", (0, "0"))


def test_the_order_of_words_decides_between_names_of_thousands_of_bytes():
    filler = " note" * 600
    text = f"00:00:10;00 Scene 1 take 2{filler}\n00:00:30;00 Scene 2 take 1{filler}\n"
    with marker_list(text) as pair:
        check(quiet(pair), f"\x1b[200~Scene 2 take 1{filler}\x1b[201~\r", (0, "900"))


def test_a_name_of_160_kb_is_drawn_from_its_far_end():
    filler = "note é " * 20_000
    with marker_list(f"00:00:10;00 {filler}take 1\n00:00:20;00 {filler}take 2\n") as huge:
        check(quiet(huge), "take 2\r", (0, "600"))


if __name__ == "__main__":
    for name, test in list(globals().items()):
        if name.startswith("test_"):
            test()
