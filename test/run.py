#!/usr/bin/env python3
"""Types into the built program, $PROGRAM, on a pseudo-terminal: the example, and large snapshots."""
import fcntl
import itertools
import os
import pty
import random
import select
import struct
import subprocess
import termios
import time
from pathlib import Path

EXAMPLE = Path(__file__).resolve().parent.parent / "examples" / "linux-guest.snap"


def wait_for(keyboard, expected):
    drawn = b""
    while expected.encode() not in drawn:
        assert select.select([keyboard], [], [], 60)[0], f"no {expected!r} in {drawn!r}"
        drawn += os.read(keyboard, 65536)


def play(snapshot, steps, while_loading=lambda keyboard: None, pause=0):
    """Types each step's keys, waits for its text, and pauses. Then it quits from the open region,
    and returns how many seconds each step took."""
    seconds = []
    keyboard, terminal = pty.openpty()
    fcntl.ioctl(terminal, termios.TIOCSWINSZ, struct.pack("4H", 24, 80, 0, 0))
    program = subprocess.Popen([os.environ["PROGRAM"], snapshot], stdin=terminal, stdout=terminal)
    os.close(terminal)
    try:
        while_loading(keyboard)
        for keys, expected in steps:
            start = time.monotonic()
            os.write(keyboard, keys.encode())
            wait_for(keyboard, expected)
            seconds.append(time.monotonic() - start)
            time.sleep(pause)

        os.write(keyboard, b"q")
        try:
            while select.select([keyboard], [], [], 60)[0] and os.read(keyboard, 65536):
                pass
        except OSError:
            pass  # On Linux, this is how a read says that the program has closed the terminal.
        assert program.wait(10) == 0
        return seconds
    finally:
        program.kill()
        os.close(keyboard)


def type_and_then_fill_pipe(keyboard):
    """The terminal's echo shows that it took the keys while it was still in line mode."""
    with open("pipe.snap", "wb") as pipe:
        os.write(keyboard, b"e1drv\r")
        wait_for(keyboard, "e1drv\r\n")
        pipe.write(EXAMPLE.read_bytes())


def write_large(path, pages, regions):
    """No two pages can merge, since only even frames are used. Half of them can be written."""
    base = 0xFFFF888000000000
    frames = list(range(pages))
    random.Random(1).shuffle(frames)
    with open(path, "w") as file:
        file.write(f"guest-snapshot 1\nregion {base:#x} {pages * 4}K whole guest\n")
        for index in range(regions):
            file.write(f"region {base + index * 4096:#x} 4K slab object {index}\n")
        for page, frame in enumerate(frames):
            file.write(f"guest {base + page * 4096:#x} {frame * 2 * 4096:#x} 4K rw-\n")
            permissions = "rwx" if frame % 2 else "r-x"
            file.write(f"host {frame * 2 * 4096:#x} {frame * 3 * 4096:#x} 4K {permissions}\n")
        file.write("end\n")


def write_zero_page(path, pages):
    """Each page is a region with a frame of its own, and the host maps every frame to 0x7000."""
    with open(path, "w") as file:
        file.write("guest-snapshot 1\n")
        for page in range(pages):
            virtual, frame = 0x7F0000000000 + page * 8192, (pages - page) * 4096
            file.write(f"region {virtual:#x} 4K page {page}\n")
            file.write(f"guest {virtual:#x} {frame:#x} 4K rw-\nhost {frame:#x} 0x7000 4K r--\n")
        file.write("end\n")


def write_slow(path):
    """The region `all` has 9 million rows, so it takes about a second to open."""
    with open(path, "w") as file:
        file.write("guest-snapshot 1\nregion 0x0 1T all\nregion 0x20000000000 4K irq stack\n")
        for index in range(3000):
            file.write(f"host {index * 0x1000:#x} {index * 0x2000:#x} 4K rwx\n")
            file.write(f"guest {index * 0x1000000:#x} 0x0 12000K rw-\n")
        file.write("end\n")


def write_alternating(path, pages):
    """One run, in which every other page has a mark, and then a hole."""
    with open(path, "w") as file:
        file.write(f"guest-snapshot 1\nregion 0x0 {pages * 4 + 4}K all\n")
        for page in range(pages):
            file.write(f"guest {page * 4096:#x} {page * 4096:#x} 4K {('r--', 'rw-')[page % 2]}\n")
        file.write(f"host 0x0 0x0 {pages * 4}K r-x\nend\n")


def one_run(pages, host_base):
    """The host maps the run a page at a time."""
    head = f"guest-snapshot 1\nregion 0x0 {pages * 4}K all\nguest 0x0 0x0 {pages * 4}K rw-\n"
    host = (f"host {at:#x} {host_base + at:#x} 4K rwx\n" for at in range(0, pages * 4096, 4096))
    return f"{head}{''.join(host)}end\n".encode()


def overwrite_a_megabyte(file, count, contents):
    """Each count copies the next megabyte of `contents` to the same place in the file."""
    at = count % (len(contents) >> 20) << 20
    os.pwrite(file.fileno(), contents[at:at + (1 << 20)], at)


def expect_refusal_of_changing(contents, change):
    """Calls `change` with the open file and a count, again and again until the program ends."""
    Path("changing.snap").write_bytes(contents)
    command = [os.environ["PROGRAM"], "changing.snap"]
    with open("changing.snap", "r+b", buffering=0) as file, subprocess.Popen(
        command, stdin=subprocess.DEVNULL, stdout=subprocess.DEVNULL, stderr=subprocess.PIPE
    ) as program:
        for count in itertools.takewhile(lambda _: program.poll() is None, range(6000)):
            change(file, count)
            time.sleep(0.01)
        message = program.stderr.read().decode()
    assert program.returncode == 1 and "changed while it was being read" in message, message


def check_example():
    play(EXAMPLE, [
        ("", "virtio_balloon driver"),
        ("e1drv\r", "ffffffffc0105000    4K  06200000-06200fff  2c9600000-2c9600fff  r!-"),
        ("w", "Showing 1 of 4 runs: writable"),
        ("n", "ffffffffc0202000    8K  06402000-06403fff  2c9802000-2c9803fff  rw-"),
    ])


def check_keys_typed_during_the_loading():
    os.mkfifo("pipe.snap")
    play("pipe.snap", [("", "ffffffffc0100000-ffffffffc0107fff")], type_and_then_fill_pipe)


def check_escape_typed_while_a_region_opens():
    write_slow("slow.snap")
    play("slow.snap", [
        ("", "2/2"),
        *[(key, "") for key in "\r\x1bir"],
        ("q", "1/2"),
        ("\r", "0000020000000000-0000020000000fff"),
    ], pause=0.2)


def check_region_of_a_million_runs():
    write_large("large.snap", pages=1 << 20, regions=100_000)
    play("large.snap", [
        ("", "100001/100001"),
        ("hpa:ce622123", "Guest virtual   ffff8880fffff123"),
        ("\x15whole\r", "1,048,576 runs, 0 holes, 1,048,576 of 1,048,576 pages mapped"),
        ("w", "Showing 524,288 of 1,048,576 runs: writable"),
        ("\x1b[Fn", "ffff888000000000-ffff888000000fff"),
    ])


def check_speed_among_many_hits():
    write_zero_page("zero.snap", pages=200_000)
    _, lookup, moves, _ = play("zero.snap", [
        ("", "200000/200000"),
        ("hpa:7123", "200,000 hits"),
        ("\x1b[B" * 100, "Guest virtual   00007f00000c8123"),
        ("\r", "00007f00000c8000    4K  30cdc000-30cdcfff  00007000-00007fff  r!-"),
    ])
    assert lookup < 2, f"the lookup took {lookup:.1f} s"
    assert moves < 2, f"a hundred moves took {moves:.1f} s"


def check_speed_on_a_partly_marked_run():
    write_alternating("alternating.snap", pages=2_000_000)
    _, _, moves = play("alternating.snap", [
        ("", "1/1"),
        ("\r", "! on 1,000,000 pages, first at 0000000000001000"),
        ("\x1b[A" * 200 + "\x1b[B", "! guest allows, host refuses"),
    ])
    assert moves < 2, f"two hundred keys on a long run took {moves:.1f} s"


def check_file_that_is_overwritten_or_truncated():
    first, second = one_run(2_000_000, 1 << 40), one_run(2_000_000, 2 << 40)
    assert len(first) == len(second)
    expect_refusal_of_changing(first, lambda file, count: overwrite_a_megabyte(file, count, second))
    expect_refusal_of_changing(first, lambda file, count: file.truncate(len(first) - 1 - count))


check_example()
check_keys_typed_during_the_loading()
check_escape_typed_while_a_region_opens()
check_region_of_a_million_runs()
check_speed_among_many_hits()
check_speed_on_a_partly_marked_run()
check_file_that_is_overwritten_or_truncated()
