#!/usr/bin/env python3
"""Runs the built program, $PROGRAM, on made-up drafts, and weaves its output with a reader that
shares no code with it. All but one of the drafts are small."""
import configparser
import os
import random
import subprocess


def numbers(section, key):
    return {int(number) for number in section.get(str(key), "0").split(",")} - {0}


def read(path):
    """Keeps only the sections that [CONTENTS] lists, as a strict weaving program would."""
    wif = configparser.ConfigParser()
    wif.read(path)
    for name in set(wif.sections()) - {"WIF", "CONTENTS"}:
        if not wif.getboolean("CONTENTS", name, fallback=False):
            wif.remove_section(name)
    return wif


def colors(wif, side, threads):
    """Returns each thread's color, as its number and its red, green and blue."""
    usual = wif[side].get("Color")
    chosen = (wif.get(f"{side} COLORS", str(thread), fallback=usual) for thread in threads)
    return [(color, wif["COLOR TABLE"][color]) for color in chosen]


def shed_of(wif):
    return "rising" if wif.getboolean("WEAVING", "Rising Shed") else "sinking"


def weave(wif):
    """Returns the cloth, whose rows have a bit for each end."""
    ends, picks = (range(1, wif.getint(side, "Threads") + 1) for side in ["WARP", "WEFT"])

    on_shaft = {}
    for end in ends:
        for shaft in numbers(wif["THREADING"], end):
            on_shaft[shaft] = on_shaft.get(shaft, 0) | 1 << end

    every_end = sum(1 << end for end in ends)
    rows = []
    for pick in picks:
        if "LIFTPLAN" in wif:
            shafts = numbers(wif["LIFTPLAN"], pick)
        else:
            pedals = numbers(wif["TREADLING"], pick)
            shafts = {shaft for pedal in pedals for shaft in numbers(wif["TIEUP"], pedal)}
        moved = 0
        for shaft in shafts:
            moved |= on_shaft.get(shaft, 0)
        rows.append(moved if shed_of(wif) == "rising" else every_end - moved)

    return rows, colors(wif, "WARP", ends), colors(wif, "WEFT", picks), dict(wif["COLOR TABLE"])


def lines(wif, name):
    return [numbers(wif[name], key) for key in wif[name]]


def needs(wif):
    """Returns the shafts, pedals and feet that a treadled draft takes, or says that it takes."""
    shafts = set().union(*lines(wif, "THREADING"), *lines(wif, "TIEUP"))
    pedals = set().union(*lines(wif, "TREADLING"), map(int, wif["TIEUP"]))
    return (
        max(wif.getint("WEAVING", "Shafts"), *shafts),
        max(wif.getint("WEAVING", "Treadles"), *pedals),
        max(map(len, lines(wif, "TREADLING"))),
    )


def make_draft(rng, ends, picks, shafts, ways, lifts, is_unusual=False):
    """Writes a draft whose shafts move in at most `ways` ways. In an unusual one, an end may be on
    several shafts or none, a pick may press several pedals or none, and colors have a default."""
    way_of = {shaft: rng.randrange(ways) for shaft in range(1, shafts + 1)}
    moved_ways = [rng.sample(range(ways), rng.randint(1, ways - 1)) for _ in range(lifts)]
    moved_ways[0] = [way_of[1]]
    ties = [[shaft for shaft in way_of if way_of[shaft] in moved] for moved in moved_ways]

    def choose(last):
        return rng.sample(range(1, last + 1), rng.randint(0, min(3, last)) if is_unusual else 1)

    def dye(threads):
        return [[] if is_unusual and rng.random() < 0.5 else [rng.randint(1, 3)] for _ in range(threads)]

    treadling = [[1]] + [choose(lifts) for _ in range(picks - 1)]
    lists = {
        "COLOR TABLE": [[0, 0, 0], [90, 60, 30], [255, 255, 255]],
        "WARP COLORS": dye(ends),
        "WEFT COLORS": dye(picks),
        "THREADING": [[1]] + [choose(shafts) for _ in range(ends - 1)],
    }
    if rng.random() < 0.5:
        lists["LIFTPLAN"] = [{s for pedal in press for s in ties[pedal - 1]} for press in treadling]
    else:
        lists.update(TIEUP=ties, TREADLING=treadling)

    sections = {
        "WARP": {"Threads": ends},
        "WEFT": {"Threads": picks},
        "WEAVING": {"Shafts": shafts, "Treadles": lifts, "Rising Shed": rng.choice(["yes", "no"])},
    }
    if is_unusual:
        sections["WARP"]["Color"], sections["WEFT"]["Color"] = rng.sample([1, 2, 3], 2)

    # A line with nothing to say is either left out or given as 0, which isn't a color.
    for name, values in lists.items():
        sections[name] = {
            at: ",".join(map(str, value)) or "0"
            for at, value in enumerate(values, 1)
            if value or ("COLORS" not in name and rng.random() < 0.5)
        }

    with open("sent.wif", "w") as file:
        for name, entries in {"WIF": {}, "CONTENTS": dict.fromkeys(sections, "yes"), **sections}.items():
            file.write(f"[{name}]\n" + "".join(f"{key}={value}\n" for key, value in entries.items()))


def check_fit(shafts, pedals, feet, shed=None):
    options = f"sent.wif out --shafts {shafts} --pedals {pedals} --feet {feet}".split()
    options += ["--shed", shed] if shed else []
    subprocess.run([os.environ["PROGRAM"], *options], check=True, stdout=subprocess.DEVNULL)
    sent, fitted = read("sent.wif"), read("out/sent-fitted.wif")
    assert weave(fitted) == weave(sent), "the cloth changed"
    assert shed_of(fitted) == (shed or shed_of(sent)), "it has the wrong shed"
    needed = needs(fitted)
    assert needed[0] <= shafts and needed[1] <= pedals and needed[2] <= feet, f"it needs {needed}"
    return sent, fitted


def other_shed():
    return "sinking" if shed_of(read("sent.wif")) == "rising" else "rising"


def sizes(wif, name):
    return set(map(len, lines(wif, name))) if name in wif else set()


rng = random.Random(1)
for _ in range(20):
    # With two feet, six pedals can make any lift of four shafts.
    make_draft(rng, ends=60, picks=60, shafts=16, ways=4, lifts=rng.randint(2, 30))
    check_fit(shafts=4, pedals=6, feet=2)

tight_fits = []
for _ in range(20):
    make_draft(rng, ends=60, picks=60, shafts=16, ways=4, lifts=rng.randint(2, 30), is_unusual=True)
    tight_fits.append(check_fit(shafts=4, pedals=6, feet=2))

    # Four ways to move have fifteen mixtures, so here each end has one shaft and each pick one pedal.
    _, roomy = check_fit(shafts=15, pedals=15, feet=1)
    assert max(sizes(roomy, "THREADING")) == 1, "an end was left on several shafts"

# The unusual cases did come up, in what was sent and in what was written.
assert any("LIFTPLAN" in sent for sent, _ in tight_fits)
for drafts in zip(*tight_fits):
    for name in ["THREADING", "TREADLING"]:
        assert any(sizes(wif, name) >= {0, 1, 2} for wif in drafts), f"no unusual [{name}]"

# This one is far larger than a hand loom's warp.
make_draft(rng, ends=10_000, picks=10_000, shafts=40, ways=8, lifts=10)
check_fit(shafts=8, pedals=10, feet=1)
check_fit(shafts=8, pedals=10, feet=1, shed=other_shed())

for _ in range(10):
    make_draft(rng, ends=60, picks=60, shafts=16, ways=4, lifts=rng.randint(2, 30))
    check_fit(shafts=4, pedals=6, feet=2, shed=other_shed())

    # The ends that never moved take a sixteenth shaft.
    make_draft(rng, ends=60, picks=60, shafts=16, ways=4, lifts=rng.randint(2, 30), is_unusual=True)
    check_fit(shafts=16, pedals=15, feet=1, shed=other_shed())
