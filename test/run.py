#!/usr/bin/env python3
"""Types into the built program, $PROGRAM, on a pseudo-terminal, and checks what it saves."""
import fcntl
import os
import pty
import string
import struct
import subprocess
import termios
import time
from pathlib import Path

EXAMPLES = Path(__file__).resolve().parent.parent / "examples"


def run(rules, household, keys, out):
    """Types the keys once the screen is up, and returns the explanation of every decision."""
    keyboard, terminal = pty.openpty()
    fcntl.ioctl(terminal, termios.TIOCSWINSZ, struct.pack("4H", 24, 80, 0, 0))
    command = [os.environ["PROGRAM"], rules, household, "--out", out]
    program = subprocess.Popen(command, stdin=terminal, stdout=terminal)
    os.close(terminal)

    screen = b""
    while b"Decisions" not in screen:
        screen += os.read(keyboard, 65536)

    os.write(keyboard, keys + b"Sq")
    try:
        while os.read(keyboard, 65536):
            pass
    except OSError:
        pass  # On Linux, this is how a read says that the program has closed the terminal.

    assert program.wait() == 0
    return Path(out, "all-decisions.txt").read_text()


def test_example():
    saved = run(EXAMPLES / "portal.rules", EXAMPLES / "okafor.household", b"\ry", "example")
    assert "What if: student(cleo) = yes (altered from unknown)" in saved
    assert "child_allowance(ada): approved" in saved
    assert "held up by years_here(ida)" in saved


def test_means_test():
    down = b"\x1b[B"
    keys = b"\r" + down + b"\r" + down * 3 + b"\r=15\r=16\r"
    saved = run(EXAMPLES / "means-test.rules", EXAMPLES / "means-test.household", keys, "means")
    assert "support(ada): refused" in saved and "25000 against 24000\n" in saved
    assert "fails age(dev) < 16: age(dev) = 16 (altered from unknown)" in saved


def test_relief():
    keys = b"\r\r" + b"\x1b[B" * 2 + b"=2999\rs"
    saved = run(EXAMPLES / "relief.rules", EXAMPLES / "relief.household", keys, "relief")
    assert saved == Path("relief/relief-ann.txt").read_text()
    assert "relief(ann): refused" in saved
    assert "- 2000 - childcare(ann) + pension(ann) < 12000: 12000 against 12000\n" in saved


def test_self_denial():
    command = [os.environ["PROGRAM"], EXAMPLES / "self-denial.rules", EXAMPLES / "okafor.household"]
    result = subprocess.run(command, capture_output=True, text=True)
    assert result.returncode == 1 and "`pension` depends on its own denial" in result.stderr


def write_household(people, answers=""):
    names = ", ".join(f"p{n}" for n in range(people))
    Path("wide.household").write_text(f"people {names}\n{answers}")


def write_wide_rule(variables):
    conditions = " and ".join(f"s({name})" for name in string.ascii_uppercase[:variables])
    Path("wide.rules").write_text(f"ask s(P)\ndecide g(P)\nrule g(A) if {conditions}")


def test_too_wide(people, variables):
    write_household(people, "\n".join(f"s(p{n}) = yes" for n in range(people)))
    write_wide_rule(variables)
    command = [os.environ["PROGRAM"], "wide.rules", "wide.household"]
    result = subprocess.run(command, capture_output=True, text=True, timeout=1)
    assert result.returncode == 1
    for part in ["wide.rules:3:", f"{people:,} people", f"{variables} variables", "2,000,000"]:
        assert part in result.stderr


def test_long_unfinished_rule(lines=100_000):
    """Each of its lines begins as a figure would, and so does the sound statement after it."""
    write_household(1)
    Path("cut.rules").write_text("rule g if 1 <" + "\ncount +" * lines + "\n\ncount n of Q")
    command = [os.environ["PROGRAM"], "cut.rules", "wide.household"]
    result = subprocess.run(command, capture_output=True, text=True, timeout=10)
    assert result.returncode == 1 and f"cut.rules:{lines + 1}: " in result.stderr


def test_at_the_limit():
    write_household(10, "every other s = yes")
    write_wide_rule(6)
    assert "g(p0): refused" in run("wide.rules", "wide.household", b"\rn", "six")

    write_household(10, "every other w = yes")
    term = "w(A, B, C, D, E, F)"
    Path("limit.rules").write_text(f"ask {term}\ndecide g(P)\nrule g(A) if {term}")
    assert "g(p0): approved" in run("limit.rules", "wide.household", b"\rn", "limit")


def test_count_of_a_thousand():
    write_household(1000)
    Path("count.rules").write_text("ask s(P)\ndecide g\nrule g if n >= 3\ncount n of A if s(A)")
    start = time.monotonic()
    saved = run("count.rules", "wide.household", b"", "unanswered")
    assert time.monotonic() - start < 2
    assert "n: 0 to 1000" in saved and saved.split("REASONS")[0].count("held up by") == 1000

    another_yes = b"\x1b[B" * 7 + b"y"
    assert "g: open" in run("count.rules", "wide.household", b"\r" + another_yes * 2, "two")
    assert "g: approved" in run("count.rules", "wide.household", b"\r" + another_yes * 3, "three")


def test_totals_of_totals(people=10, links=300):
    """A long chain of figures, whose numbers grow to hundreds of digits."""
    write_household(people, "every other t0 = 7")
    rules = [f"ask t0(P) number decide g rule g if t{links}(P) > 1"]
    rules += [f"total t{n + 1}(P) of t{n}(Q)" for n in range(links)]
    Path("totals.rules").write_text("\n".join(rules))
    saved = run("totals.rules", "wide.household", b"", "totals")
    assert f": {7 * people**links} against 1\n" in saved


def test_many_deductions(people=100, pairs=2000):
    """Each deduction takes all that's there, so only the last part is left."""
    write_household(people, "every other pay = 7")
    side = "pay(P)" + " - 2 * pay(P) + pay(P)" * pairs
    Path("long.rules").write_text(f"ask pay(P) number decide g(P) rule g(P) if {side} < 8")
    saved = run("long.rules", "wide.household", b"\r\r?", "long")
    assert saved.count(": 7 against 8\n") == people - 1 and ": 0 or more against 8\n" in saved


def test_large(people=40, links=2000):
    """A line of descent through everybody, and then a long chain of exceptions."""
    rules = [
        "ask parent_of(A, B) ask founder(P)",
        f"decide step{links}(P)",
        "rule ancestor(A, B) if parent_of(A, B)",
        "rule ancestor(A, C) if ancestor(A, B) and ancestor(B, C)",
        "rule step0(P) if ancestor(A, P) and founder(A)",
    ]
    rules += [
        f"rule step{n}(P) {'unless' if n % 100 == 0 else 'if'} step{n - 1}(P)"
        for n in range(1, links + 1)
    ]
    home = ["people " + ", ".join(f"p{n}" for n in range(people)), "every other parent_of = no"]
    home += [f"parent_of(p{n - 1}, p{n}) = yes" for n in range(1, people)]
    Path("large.rules").write_text("\n".join(rules))
    Path("large.household").write_text("\n".join(home))

    # This answers the first question that holds up a decision: p0 is a founder.
    saved = run("large.rules", "large.household", b"2y3]1", "large")
    assert f"step{links}(p0): refused" in saved
    assert f"step{links}(p{people - 1}): approved" in saved


test_example()
test_means_test()
test_relief()
test_self_denial()
test_too_wide(people=10, variables=7)
test_too_wide(people=10, variables=25)
test_too_wide(people=50_000, variables=2)
test_long_unfinished_rule()
test_at_the_limit()
test_count_of_a_thousand()
test_totals_of_totals()
test_many_deductions()
test_large()
