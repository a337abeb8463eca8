#!/usr/bin/env python3
"""Runs the built program, $PROGRAM, on made-up drafts, and weaves its output with a reader that
shares no code with it. The last draft is far larger than a hand loom's warp."""
import configparser
import os
import random
import subprocess


def numbers(section, key):
    return {int(number) for number in section.get(str(key), "0").split(",")} - {0}


def weave(path):
    """Returns the cloth, and the shafts, pedals and feet that it takes. A row has a bit for each end."""
    wif = configparser.ConfigParser()
    wif.read(path)
    ends, picks = (range(1, wif.getint(side, "Threads") + 1) for side in ["WARP", "WEFT"])

    on_shaft = {}
    for end in ends:
        for shaft in numbers(wif["THREADING"], end):
            on_shaft[shaft] = on_shaft.get(shaft, 0) | 1 << end

    rows, presses = [], []
    for pick in picks:
        if "LIFTPLAN" in wif:
            shafts = numbers(wif["LIFTPLAN"], pick)
        else:
            presses.append(numbers(wif["TREADLING"], pick))
            shafts = {shaft for pedal in presses[-1] for shaft in numbers(wif["TIEUP"], pedal)}
        moved = 0
        for shaft in shafts:
            moved |= on_shaft.get(shaft, 0)
        rows.append(moved if wif.getboolean("WEAVING", "Rising Shed") else ~moved)

    colors = [dict(wif[name]) for name in ["COLOR TABLE", "WARP COLORS", "WEFT COLORS"]]
    pedals = max(set().union(*presses), default=0)
    return (len(ends), rows, colors), (max(on_shaft), pedals, max(map(len, presses), default=0))


def make_draft(rng, ends, picks, shafts, ways, lifts):
    """Writes a draft whose shafts move in at most `ways` ways."""
    way_of = {shaft: rng.randrange(ways) for shaft in range(1, shafts + 1)}
    moved_ways = [rng.sample(range(ways), rng.randint(1, ways - 1)) for _ in range(lifts)]
    ties = [",".join(str(s) for s in way_of if way_of[s] in moved) or "0" for moved in moved_ways]
    ties[0] = ",".join(str(s) for s in way_of if way_of[s] == way_of[1])
    treadling = [0] + [rng.randrange(lifts) for _ in range(picks - 1)]

    lists = {
        "COLOR TABLE": ["0,0,0", "90,60,30", "255,255,255"],
        "WARP COLORS": [rng.randint(1, 3) for _ in range(ends)],
        "WEFT COLORS": [rng.randint(1, 3) for _ in range(picks)],
        "THREADING": [1] + [rng.randint(1, shafts) for _ in range(ends - 1)],
    }
    if rng.random() < 0.5:
        lists["LIFTPLAN"] = [ties[pedal] for pedal in treadling]
    else:
        lists.update(TIEUP=ties, TREADLING=[pedal + 1 for pedal in treadling])

    with open("sent.wif", "w") as file:
        file.write(f"[WIF]\n[WARP]\nThreads={ends}\n[WEFT]\nThreads={picks}\n")
        file.write(f"[WEAVING]\nShafts={shafts}\nTreadles={lifts}\nRising Shed={rng.choice(['yes', 'no'])}\n")
        for name, values in lists.items():
            file.write(f"[{name}]\n" + "".join(f"{at}={value}\n" for at, value in enumerate(values, 1)))


def check_fit(shafts, pedals, feet):
    options = f"sent.wif out --shafts {shafts} --pedals {pedals} --feet {feet}".split()
    subprocess.run([os.environ["PROGRAM"], *options], check=True, stdout=subprocess.DEVNULL)
    cloth, needs = weave("out/sent-fitted.wif")
    assert cloth == weave("sent.wif")[0], "the cloth changed"
    assert needs[0] <= shafts and needs[1] <= pedals and needs[2] <= feet, f"it needs {needs}"


rng = random.Random(1)
for _ in range(20):
    # With two feet, six pedals can make any lift of four shafts.
    make_draft(rng, ends=60, picks=60, shafts=16, ways=4, lifts=rng.randint(2, 30))
    check_fit(shafts=4, pedals=6, feet=2)

make_draft(rng, ends=10_000, picks=10_000, shafts=40, ways=8, lifts=10)
check_fit(shafts=8, pedals=10, feet=1)
