#!/usr/bin/env python3
"""Types into the built program, $PROGRAM, on a pseudo-terminal, and checks what it saves."""
import fcntl
import os
import pty
import select
import struct
import subprocess
import termios
import textwrap
import time

DISMISS, QUIT, SIMPLIFY, CUT, PASTE = "\x04", "\x11", "\x12", "\x18", "\x16"
REWRAP, UNDO, REDO, SAVE = "\x0c", "\x1a", "\x19", "\x13"
TEXT_END, LEFT, DOWN, BACKSPACE = "\x1b[1;5F", "\x1b[D", "\x1b[B", "\x7f"


def run_session(name, keys):
    """Opens the file, types the keys, saves and quits. Returns the seconds that it all took."""
    began = time.monotonic()
    keyboard, terminal = pty.openpty()
    fcntl.ioctl(terminal, termios.TIOCSWINSZ, struct.pack("4H", 24, 80, 0, 0))
    program = subprocess.Popen([os.environ["PROGRAM"], name], stdin=terminal, stdout=terminal)
    os.close(terminal)

    def read():
        assert select.select([keyboard], [], [], 60)[0], "the program has stopped drawing"
        try:
            return os.read(keyboard, 65536)
        except OSError:
            return b""  # On Linux, this is how a read says that the program has ended.

    try:
        screen = b""
        while b"Ctrl-Q" not in screen:
            output = read()
            assert output, "the program ended before it drew the screen"
            screen += output
        os.write(keyboard, (keys + QUIT + SAVE).encode())
        while read():
            pass
        assert program.wait(60) == 0
    finally:
        program.kill()
        os.close(keyboard)
    return time.monotonic() - began


def write(name, text):
    with open(name, "w", encoding="utf-8") as file:
        file.write(text)


def contents(name):
    with open(name, encoding="utf-8") as file:
        return file.read()


def check_a_rewrite():
    write("guide.txt", "Your form is checked. Obtain a “purchase” code. ")
    run_session("guide.txt", f"\t{DISMISS}By machine\r\t{SIMPLIFY}")
    run_session("guide.txt", f"{CUT}{TEXT_END}{PASTE}")
    assert contents("guide.txt") == "Get a “purchase” code. Your form is checked. "
    report = contents("guide.txt.report.txt")
    assert "Open warnings\nNone." in report and "Reason: By machine" in report, report


def check_a_large_text(name, copies, separator):
    paragraph = (
        "In order to trade you must obtain a licence, which is issued by the council prior to the "
        "date on which you plan to open your stall, e.g. Monday. It costs £72.50 a year. Dr. Jones "
        "says “forms are checked”. We will write to you when we have news about your stall."
    )
    text = separator.join([paragraph] * copies)
    typed = "You can apply online today. " * 2
    write(name, text)
    seconds = run_session(name, f"{TEXT_END}\x1b[Z{DISMISS}Legal\r{TEXT_END} {typed}")
    print(f"{name}: {len(text.split()):,} words in {seconds:.2f} s")
    assert contents(name) == f"{text} {typed}"
    report = [line.split() for line in contents(f"{name}.report.txt").splitlines()]
    assert ["Sentences", f"{copies * 4}", f"{copies * 4 + 2}", "+2"] in report
    assert ["Likely", "passive", f"{copies}", f"{copies}", "0"] in report
    assert ["Jargon", f"{copies * 3}", f"{copies * 3 - 1}", "-1"] in report


def check_a_large_quotation(name, copies):
    """Deletes the closing mark, types, and closes it again, with more typing inside it."""
    paragraph = "“You must obtain a licence, which is issued by the council. " + "It is free. " * 13
    text = "\n\n".join([paragraph] * copies)
    typed = "You can obtain one online. "
    write(name, f"{text}”")
    seconds = run_session(name, f"{TEXT_END}{BACKSPACE}{typed}”{LEFT}{typed}{TEXT_END} Obtain it.")
    print(f"{name}: {len(text.split()):,} words in {seconds:.2f} s")
    assert contents(name) == f"{text}{typed}{typed}” Obtain it."
    report = [line.split() for line in contents(f"{name}.report.txt").splitlines()]
    assert ["Sentences", "0", "1", "+1"] in report and ["Jargon", "0", "1", "+1"] in report


def check_a_large_text_of_forms(name, copies):
    """Replaces the last form and its article. The report has to give each other one its own offer."""
    paragraph = "Work was commenced in May, and we commenced checks. " * 5 + "It is a ceased claim."
    text = "\n\n".join([paragraph] * copies)
    typed = " You can apply online today."
    write(name, text)
    seconds = run_session(name, f"{TEXT_END}\x1b[Z{SIMPLIFY}{DOWN}\r{TEXT_END}{typed}")
    print(f"{name}: {len(text.split()):,} words in {seconds:.2f} s")
    assert contents(name) == f"{text.removesuffix('a ceased claim.')}an ended claim.{typed}"
    report = contents(f"{name}.report.txt")
    assert report.count("(try: started, begun)") == copies * 5
    assert report.count("(try: started, began, begun)") == copies * 5
    rows = [line.split() for line in report.splitlines()]
    assert ["Jargon", f"{copies * 11}", f"{copies * 11 - 1}", "-1"] in rows


def check_a_large_rewrap(name, copies, separator):
    """Rewraps the last paragraph, which has a dismissed warning, and then undoes and redoes that."""
    paragraph = "You must obtain a licence  if you are\nself-employed, e.g. at a café. " * 4
    text = separator.join([paragraph] * copies)
    write(name, text)
    seconds = run_session(name, f"{TEXT_END}\x1b[Z{DISMISS}Legal\r{REWRAP}{UNDO}{REDO}{REWRAP}")
    print(f"{name}: {len(text.split()):,} words in {seconds:.2f} s")
    earlier, gap, last = text.rpartition("\n\n")
    wrapped = textwrap.fill(" ".join(last.split()), 72, break_on_hyphens=False)
    assert contents(name) == f"{earlier}{gap}{wrapped}"
    report = [line.split() for line in contents(f"{name}.report.txt").splitlines()]
    assert ["Jargon", f"{copies * 4}", f"{copies * 4 - 1}", "-1"] in report


def check_a_large_edit_elsewhere(name, copies):
    """Dismisses the last two warnings. Another program then edits every section, and adds one."""
    twin = "You must purchase a licence."
    filler = "It is free for anyone who is under 13. " * 3

    def text(addition, rule):
        return "".join(
            f"# Area {number}\n\n## Fees\n\n{filler}\n\n{twin}{addition}\n\n" for number in range(copies)
        ) + rule

    write(name, text("", "You must notify us if you move."))
    run_session(name, f"{TEXT_END}\x1b[Z{DISMISS}Moving\r\x1b[Z{DISMISS}Legal\r")
    edited = text(" It costs £5.", "If you move, you must notify us.")
    write(name, f"{edited}\n\n# Boats\n\n## Fees\n\n{twin}")
    seconds = run_session(name, f"{TEXT_END} Go.")
    print(f"{name}: {len(edited.split()):,} words in {seconds:.2f} s")
    line = edited[: edited.rindex(twin)].count("\n") + 1
    dismissed = contents(f"{name}.report.txt").rpartition("Dismissed warnings\n")[2]
    assert dismissed.startswith(f"Line {line}: Jargon: “purchase”"), dismissed
    assert dismissed.count("Reason: ") == 2 and dismissed.endswith("Reason: Moving\n"), dismissed


check_a_rewrite()
check_a_large_text("manual.txt", 4000, "\n\n")
check_a_large_text("one-line.txt", 400, " ")
check_a_large_quotation("act.txt", 4000)
check_a_large_text_of_forms("forms.txt", 4000)
check_a_large_rewrap("ragged.txt", 4000, "\n\n")
check_a_large_rewrap("one-paragraph.txt", 4000, "\n")
check_a_large_edit_elsewhere("areas.txt", 5000)
