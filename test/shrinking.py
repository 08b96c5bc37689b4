#!/usr/bin/env python3
"""Cuts a real log short while the built program reads it, however it was given the log."""
import os
import subprocess


def check(arguments, name, size, is_replaced):
    with open("log", "w") as log:
        log.write("wait 0.01\nserve\n" * 500_000)
    command = [os.environ["PROGRAM"], "drive", *arguments]
    pipes = {"stdout": subprocess.PIPE, "stderr": subprocess.PIPE}
    with open("log") as log, subprocess.Popen(command, stdin=log, **pipes) as drive:
        # It can't get much further while nobody reads its reports.
        next(line for line in drive.stdout if line.startswith(b"Trip 1:"))
        os.truncate("log", size)
        if is_replaced:
            os.remove("log")
            with open("log", "w") as longer:
                longer.truncate(1 << 24)
        reports, message = drive.stdout.read(), drive.stderr.read().decode()
    assert message == f'soup: "{name}": it got shorter while it was being read\n', message
    assert drive.returncode == 2 and b"In all" not in reports


for arguments, name in ((["log"], "log"), ([], "standard input")):
    for size, is_replaced in ((0, False), (7_999_999, False), (100, True)):
        check(arguments, name, size, is_replaced)
