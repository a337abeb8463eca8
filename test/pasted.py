#!/usr/bin/env python3
"""Runs the built program, $PROGRAM, on drafts with megabytes of other things pasted into them."""
import base64
import os
import random
import subprocess

DRAFT = "[WIF]\n[WEAVING]\nShafts=2\n[THREADING]\n1=1\n2=2\n[LIFTPLAN]\n1=1\n2=2\n[BITMAP IMAGE]\n"

# Each run takes well under a second. This leaves room for a busy machine, but not for minutes.
SECONDS = 15


def check_refused(pasted, reason):
    with open("sent.wif", "w") as file:
        file.write(DRAFT + pasted)
    command = [os.environ["PROGRAM"], "sent.wif", "out", "--shafts", "4", "--pedals", "6"]
    ran = subprocess.run(command, capture_output=True, text=True, timeout=SECONDS)
    assert ran.returncode == 2, ran
    assert ran.stderr == f"loomfit: sent.wif can't be read as a draft: {reason}\n", ran.stderr


photograph = random.Random(1).randbytes(12_000_000)
free_text = "line 11 is neither a [section] nor a key=value"
check_refused(base64.encodebytes(photograph).decode(), free_text)

# Bad lines of other shapes and numbers, and good ones that come before them.
gap = " " * 12_000_000
for pasted in ["x\n" * 6_000_000, "[x\n" * 4_000_000, "x" * 12_000_000, f"x{gap}y", f"={gap}y"]:
    check_refused(pasted, free_text)
for line in [f"x{gap}y=1", f"x=1{gap}y", f"; x{gap}y", f"[x{gap}y]"]:
    check_refused(f"{line}\nx\n", "line 12 is neither a [section] nor a key=value")
