#!/usr/bin/env python3
"""Runs $PROGRAM with --from and --first on generated changes to a valley, and compares visits.txt with
a slow model of the rules in README.md and NOTES.md. The model reads the written files, and follows every
route afresh. It then times two changes to a valley of 200 sites that are slow to plan."""
import os
import random
import re
import resource
import subprocess
from collections import Counter
from dataclasses import dataclass
from itertools import combinations, product
from pathlib import Path

RENAME_WARNING = (
    "Warning: if a working site was only renamed, this order can cut off its villages. Keep its old name."
)
STRICT_WARNING = "Warning: the old edition was written with --strict, and this one wasn't."

# Planning the visits for 200 sites has to take less than this. README.md gives the usual times.
MAX_SECONDS = 10


@dataclass
class Valley:
    sites: list
    links: dict  # (site, site) -> quality
    gateways: list
    villages: list  # each is a list of sites


def generate(rng, size):
    """Returns a valley, and the same one after some changes."""
    names = [f"s{n:02}" for n in range(size)]
    density, churn = rng.choice([2.5, 3.5, 6]) / size, rng.choice([0.05, 0.2, 0.6])

    def link():
        return rng.choice([100, 50, rng.randint(1, 100)]) if rng.random() < density else None

    def some(sites):
        return rng.sample(sites, rng.randint(1, min(len(sites), 2)))

    def valley(links, gateways):
        absence = rng.choice([0, 0, churn / 2])
        sites = [name for name in names if name in gateways or rng.random() >= absence]
        links = {pair: q for pair, q in links.items() if q and set(pair) <= set(sites)}
        served = [[site for site in village if site in sites] for village in villages]
        return Valley(sites, links, gateways, served)

    villages = [some(names) for _ in range(rng.randint(0, size))]
    links, gateways = {pair: link() for pair in combinations(names, 2)}, some(names)
    changed = {pair: link() if rng.random() < churn else q for pair, q in links.items()}
    moved = rng.choice([gateways, some(names), gateways + some(names)])
    return valley(links, gateways), valley(changed, moved)


def rename(valley, site):
    def spelled(sites):
        return [f"{name}x" if name == site else name for name in sites]

    links = {tuple(spelled(pair)): quality for pair, quality in valley.links.items()}
    return Valley(spelled(valley.sites), links, spelled(valley.gateways), list(map(spelled, valley.villages)))


def run(valley, folder, *options):
    lines = [f"site {site}" for site in valley.sites]
    lines += [f"gateway {site}" for site in valley.gateways]
    lines += [f"link {a} {b} {quality}%" for (a, b), quality in valley.links.items()]
    lines += [f"serves {site} V{n}" for n, sites in enumerate(valley.villages) for site in sites]
    Path(f"{folder}.txt").write_text("\n".join(lines))
    command = [os.environ["PROGRAM"], *options, f"{folder}.txt", folder]
    return subprocess.run(command, check=True, capture_output=True, text=True).stdout


def read_files(folder):
    paths = [path for path in Path(folder).rglob("*") if path.is_file()]
    return {str(path.relative_to(folder)): path.read_text() for path in paths}


def read_tables(files):
    """Returns tables[relay][destination] = (preferred, backup)."""
    row = r"^to (\S+) +(?:UNREACHABLE|(?:via|by) (\S+)) +(?:NO SAFE BACKUP|backup (\S+))$"
    return {
        Path(name).stem: {to: (hop, backup) for to, hop, backup in re.findall(row, text, re.M)}
        for name, text in files.items()
        if name.endswith(".conf")
    }


def send(valley, held, start, to):
    """Returns the relay at which traffic arrives, or "dropped" or "loops". A dark site holds no table."""
    seen, at = [], start
    while at not in seen:
        seen.append(at)
        if at in held and at == to:
            return at
        preferred, backup = held.get(at, {}).get(to, ("", ""))
        if preferred == "uplink" and at in valley.gateways:
            return at
        working = [
            hop
            for hop in (preferred, backup)
            if hop in held and ((at, hop) in valley.links or (hop, at) in valley.links)
        ]
        if not preferred or not working:
            return "dropped"
        at = working[0]
    return "loops"


def observe(valley, held):
    """Returns the routes that deliver, the routes that loop and the villages that have service."""
    routes = [(a, b) for a in valley.sites for b in ["internet", *valley.sites] if a != b]
    fates = {route: send(valley, held, *route) for route in routes}
    online = {
        site
        for site in valley.sites
        if fates[site, "internet"] in valley.sites
        and send(valley, held, fates[site, "internet"], site) == site
    }
    return (
        {route for route in routes if fates[route] in valley.sites},
        {route for route in routes if fates[route] == "loops"},
        {n for n, sites in enumerate(valley.villages) if online & set(sites)},
    )


def harms(valley, before, after):
    (delivered, looped, served), (delivers, loops, serves) = observe(valley, before), observe(valley, after)
    found = {"route": delivered - delivers, "loop": loops - looped, "village": served - serves}
    return [harm for harm, cases in found.items() if cases]


def expected_visits(valley, old_files, new_files, drops_strict, tally, first=None):
    """Returns the lines of visits.txt, or None if visiting `first` would do harm."""
    old, new = read_tables(old_files), read_tables(new_files)
    held = {site: old[site] for site in valley.sites if site in old}
    visited = [site for site in valley.sites if old.get(site) != new[site]]

    def is_safe(site):
        found = harms(valley, held, held | {site: new[site]})
        tally[" and ".join(found) or "safe"] += 1
        return not found

    def marked(site):
        return site if site in old else f"{site} (new)"

    steps, waiting = [], list(visited)
    if first in waiting:
        if not is_safe(first):
            return None
        waiting.remove(first)
        held[first] = new[first]
        steps.append(marked(first))
    while site := next(filter(is_safe, waiting), None):
        waiting.remove(site)
        held[site] = new[site]
        steps.append(marked(site))
    if waiting:
        assert not harms(valley, held, new)
        tally["together"] += 1
        steps.append("At the same time: " + ", ".join(map(marked, waiting)))

    def edition(files):
        return re.search(r"^edition (\w+)$", "".join(files.values()), re.M)[1]

    def card(files, site):
        return files.get(f"cards/{site}.txt", "").replace(edition(files), "", 1)

    def listed(sites):
        return ", ".join(sorted(sites)) or "none"

    outdated = {site for site in new if card(old_files, site) != card(new_files, site)}
    retired, added = old.keys() - new.keys(), new.keys() - old.keys()
    tally["retires", bool(retired), "adds", bool(added)] += 1
    tally["both warnings"] += bool(retired and added and drops_strict)
    return [
        f"Visits from edition {edition(old_files)} to {edition(new_files)}:",
        *(f"{n + 1}. {step}" for n, step in enumerate(steps)),
        f"No visit needed: {listed(new.keys() - visited)}",
        f"Retired: {listed(retired)}",
        f"Cards to reprint: {listed(outdated | set(visited))}",
        *([RENAME_WARNING] if retired and added else []),
        *([STRICT_WARNING] if drops_strict else []),
    ]


def check_first(valley, folder, options, first, old_files, usual_files, drops_strict):
    """Compares a run that has --first with the model and the usual run, and says how it went."""
    expected = expected_visits(valley, old_files, usual_files, drops_strict, Counter(), first)
    try:
        printed = run(valley, folder, *options, "--first", first.upper())
    except subprocess.CalledProcessError as refusal:
        assert expected is None and refusal.returncode == 2, folder
        assert f"visiting {first} first" in refusal.stderr and not refusal.stdout, folder
        assert not Path(folder).exists(), folder
        return "first refused"
    assert printed.splitlines()[2:] == expected, folder
    files = read_files(folder)
    assert files == usual_files | {"visits.txt": "\n".join(expected) + "\n"}, folder
    return "first changes nothing" if files == usual_files else "first moved up"


def check(seed, tally, renames):
    rng = random.Random(seed)
    old_valley, valley = generate(rng, 2 + seed % 9)
    if renames:
        valley = rename(valley, rng.choice(valley.sites))
    old_options = rng.choice([[], [], ["--strict"]])
    run(old_valley, f"old-{seed}", *old_options)
    old_files = read_files(f"old-{seed}")
    options = ["--from", f"old-{seed}", *rng.choice([[], [], ["--strict"]])]
    printed = run(valley, f"new-{seed}", *options)
    new_files = read_files(f"new-{seed}")
    drops_strict = "--strict" in old_options and "--strict" not in options
    expected = expected_visits(valley, old_files, new_files, drops_strict, tally)
    assert new_files["visits.txt"].splitlines() == printed.splitlines()[2:] == expected, seed
    for first in rng.sample(valley.sites, min(len(valley.sites), 2)):
        folder = f"first-{seed}-{first}"
        tally[check_first(valley, folder, options, first, old_files, new_files, drops_strict)] += 1
    assert read_files(f"old-{seed}") == old_files, seed


def check_size(name, old_valley, valley):
    """Times a change with and without --first. It counts processor time, since the machine may be busy."""
    run(old_valley, f"{name}-old")
    for folder, options in [(f"{name}-new", []), (f"{name}-first", ["--first", valley.sites[-1]])]:
        start = resource.getrusage(resource.RUSAGE_CHILDREN).ru_utime
        printed = run(valley, folder, "--from", f"{name}-old", *options)
        seconds = resource.getrusage(resource.RUSAGE_CHILDREN).ru_utime - start
        print(f"{folder}: {seconds:.1f} s, {len(printed.splitlines()) - 6} steps")
        assert "No visit needed: none" in printed and seconds < MAX_SECONDS, folder


tally = Counter()
for seed in range(450):
    check(seed, tally, renames=seed >= 400)
print(tally)
assert all(tally[case] > 0 for case in ["safe", "route", "loop", "village", "together", "both warnings"])
assert all(tally[f"first {case}"] > 0 for case in ["refused", "moved up", "changes nothing"])
assert all(tally["retires", a, "adds", b] > 0 for a, b in product([False, True], repeat=2))

# Paths are as long as they can be, and at each step only the last name is safe.
sites = [f"s{n:03}" for n in range(200)]
villages = [[site] for site in sites]
line = {pair: 100 for pair in zip(sites, sites[1:])}
check_size("line", Valley(sites, line, sites[:1], villages), Valley(sites, line, sites[-1:], villages))

# Every relay has every other as a neighbor, and most are new.
mesh = {pair: 1 for pair in combinations(sites, 2)} | line
check_size("mesh", Valley(sites[-1:], {}, sites[-1:], []), Valley(sites, mesh, sites[-1:], villages))
