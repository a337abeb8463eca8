#!/usr/bin/env python3
"""Runs the built program, $PROGRAM, on whole pieces that are far larger than a hand loom's warp."""
import filecmp
import os
import subprocess


def check_piece(ends, picks):
    """Fits a twill between floating selvedges and tabby hems, with and without --borders."""
    lists = {
        "THREADING": [0] + [1, 2, 3, 4] * (ends // 4) + [0],
        "TIEUP": ["1,2", "2,3", "3,4", "1,4", "1,3", "2,4"],
        "TREADLING": [5, 6] * 10 + [1, 2, 3, 4] * (picks // 4) + [5, 6] * 10,
    }
    with open("piece.wif", "w") as file:
        file.write("[WIF]\n[WEAVING]\nShafts=4\nTreadles=6\n")
        for name, values in lists.items():
            file.write(f"[{name}]\n" + "".join(f"{at}={value}\n" for at, value in enumerate(values, 1)))

    command = [os.environ["PROGRAM"], "--shafts", "4", "--pedals", "6"]
    subprocess.run([*command, "piece.wif", "plain"], check=True, stdout=subprocess.DEVNULL)
    summary = subprocess.check_output([*command, "--borders", "piece.wif", "out"], text=True)
    assert filecmp.cmp("plain/piece-fitted.wif", "out/piece-fitted.wif", shallow=False)
    assert summary.splitlines()[1:-1] == [
        f"The cloth is {ends + 2:,} ends by {picks + 40:,} picks, and its repeat is 4 ends by 4 picks.",
        f"The body runs from end 2 to end {ends + 1:,}.",
        f"The body runs from pick 21 to pick {picks + 20:,}.",
        "End 1 is a floating selvedge.",
        f"End {ends + 2:,} is a floating selvedge.",
        "The longest warp float is 3.",
        "The longest weft float is 3.",
    ], summary


check_piece(ends=10_000, picks=10_000)
check_piece(ends=200_000, picks=48)
