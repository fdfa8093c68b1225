#!/usr/bin/env python3
"""Runs $PROGRAM on generated valleys, and checks the rules in NOTES.md against the files that it
writes. This shares no code with the program, and forwards packets as a relay would."""
import os
import random
import re
import subprocess
from dataclasses import dataclass
from pathlib import Path


@dataclass
class Valley:
    links: dict  # site -> neighbor -> quality
    gateways: list
    villages: dict  # village -> sites


def generate(rng, size, extra_links, may_split):
    sites = [f"s{n}" for n in range(size)]
    rng.shuffle(sites)
    pairs = [(n, rng.randrange(max(0, n - 8), n)) for n in range(1, size)]
    pairs = [pair for pair in pairs if not (may_split and rng.random() < 0.1)]
    for _ in range(extra_links):
        n = rng.randrange(size)
        pairs.append((n, rng.randrange(max(0, n - 8), n + 1)))
    links = {site: {} for site in sites}
    for a, b in pairs:
        if a != b:
            quality = rng.choice([100, 100, 50, rng.randint(1, 100)])
            links[sites[a]][sites[b]] = links[sites[b]][sites[a]] = quality

    def some_sites():
        return rng.sample(sites, rng.randint(1, min(size, 3)))

    # Some of the names are too long for one line of a card.
    villages = {f"V{n}" + " - Upper Tal" * rng.choice([0, 0, 1, 7]): some_sites() for n in range(size)}
    return Valley(links, some_sites(), villages)


def run(rng, valley, folder, options):
    """Runs the program on the valley's lines in a random order, and returns what it prints."""
    lines = [f"site {site}" for site in valley.links]
    lines += [f"gateway {site}" for site in valley.gateways]
    lines += [f"link {a} {b} {q}%" for a in valley.links for b, q in valley.links[a].items() if a < b]
    lines += [f"serves {site} {name}" for name, sites in valley.villages.items() for site in sites]
    rng.shuffle(lines)
    Path(f"{folder}.txt").write_text("\n".join(lines))
    command = [os.environ["PROGRAM"], *options, f"{folder}.txt", folder]
    return subprocess.run(command, check=True, capture_output=True, text=True).stdout


def read_tables(valley, folder):
    """Returns tables[destination][relay] = (preferred, backup)."""
    tables = {site: {site: ("here", None)} for site in valley.links} | {"internet": {}}
    for relay in valley.links:
        for line in Path(f"{folder}/settings/{relay}.conf").read_text().splitlines():
            if line.startswith("to "):
                words = line.split()
                assert relay not in tables[words[1]], line
                assert words[-2] == "backup" or line.endswith("  NO SAFE BACKUP"), line
                preferred = None if words[2] == "UNREACHABLE" else words[3]
                tables[words[1]][relay] = (preferred, words[-1] if words[-2] == "backup" else None)
    assert all(len(table) == len(valley.links) for table in tables.values())
    return tables


def send(table, start, is_down=lambda relay, hop: False):
    """Returns the relays that a packet visits, and whether it arrives."""
    visited = [start]
    while True:
        preferred, backup = table[visited[-1]]
        hop = backup if is_down(visited[-1], preferred) else preferred
        if hop in (None, "here", "uplink"):
            return visited, hop is not None
        visited.append(hop)
        assert len(visited) <= len(table), f"a loop: {visited}"


def dark(site):
    return lambda relay, hop: hop == site


def check_table(valley, table, targets, is_strict):
    paths = {relay: send(table, relay) for relay in table}
    costs = {
        relay: sum(cost(valley, a, b) for a, b in zip(path, path[1:]))
        for relay, (path, arrives) in paths.items()
        if arrives
    }
    assert all(costs[target] == 0 for target in targets)
    for relay, (preferred, backup) in table.items():
        if is_strict:
            send(table, relay, lambda relay, hop: table[relay][1] is not None)  # Every backup at once.
        if preferred is None:
            assert backup is None and not any(other in costs for other in valley.links[relay])
            continue
        assert paths[relay][0][-1] in targets
        assert all(costs[relay] <= cost(valley, relay, n) + costs[n] for n in valley.links[relay])

        others = [n for n in valley.links[relay] if n != preferred and relay not in paths[n][0]]
        if is_strict:
            others = [n for n in others if (costs[n], n) < (costs[relay], relay)]
        if backup is None:
            assert all(relay in send(table, n, dark(preferred))[0] for n in others)
        else:
            # A loop has to include a relay that's using its backup, so these faults are enough.
            assert backup in others
            if preferred != "uplink":
                send(table, relay, dark(preferred))
            assert send(table, relay, lambda a, b: {a, b} == {relay, preferred})[1]


def cost(valley, a, b):
    return int(100_000 / valley.links[a][b] + 0.5)


def card_items(folder, site, title):
    """Returns the bullets under a title, each on one line."""
    sections = Path(f"{folder}/cards/{site}.txt").read_text().split("\n\n")
    [section] = [section for section in sections if section.startswith(title + "\n")]
    lines = section.replace("\n  ", " ").splitlines()
    assert (lines == [title + " None."]) != (lines[0] == title and len(lines) > 1), section
    return [line.removeprefix("- ") for line in lines[1:]]


def check_cards(valley, tables, folder):
    def served(down):
        def is_online(site):
            path, arrives = send(tables["internet"], site, dark(down))
            return site != down and arrives and send(tables[site], path[-1], dark(down))[1]

        return {name for name, sites in valley.villages.items() if any(map(is_online, sites))}

    usual = served("no site")
    for site in valley.links:
        losses = card_items(folder, site, "IF THIS SITE GOES DARK, THESE VILLAGES LOSE SERVICE")
        named = [loss.split(" (")[0] for loss in losses]
        assert sorted(named) == sorted(usual - served(site)), site

        preferred, backup = tables["internet"][site]
        roles = {
            preferred: ", the preferred way to the internet",
            backup: ", the backup way to the internet",
        }
        assert card_items(folder, site, "RADIO LINKS TO CHECK") == [
            f"{other}: {quality}% expected{roles.get(other, '')}"
            for other, quality in sorted(valley.links[site].items())
        ], site

        entries = {name: tables[name][site] for name in sorted(tables) if name != site}
        exposed = ", ".join(name for name, (hop, backup) in entries.items() if hop and not backup)
        unreachable = ", ".join(name for name, (hop, _) in entries.items() if not hop)
        gaps = [exposed, unreachable and f"Can't be reached at all: {unreachable}"]
        listed = card_items(folder, site, "DESTINATIONS WITH NO SAFE BACKUP FROM HERE")
        assert listed == [gap for gap in gaps if gap], site


def check_summary(tables, printed):
    entries = [entry for table in tables.values() for entry in table.values() if entry[0] != "here"]
    protected = sum(1 for _, backup in entries if backup)
    unreachable = sum(1 for hop, _ in entries if not hop)
    exposed = len(entries) - protected - unreachable
    assert printed.splitlines()[1] == (
        f"Routes: {protected} with a backup, {exposed} with no safe backup, {unreachable} unreachable."
    )


def check_set(valley, folder, printed, is_strict):
    """Each site has its own two files, and they all carry the edition that was printed. The only other
    file says that the edition is strict."""
    edition = re.search(r"edition ([0-9a-f]{8})\.", printed)[1]
    files = read_files(folder)
    assert files.pop("strict.txt", None) == ("This edition was written with --strict.\n" if is_strict else None)
    assert len(files) == 2 * len(valley.links)
    for site in valley.links:
        assert f"\nrelay {site}\nedition {edition}\n" in files[f"settings/{site}.conf"], site
        role = " (internet gateway)" if site in valley.gateways else ""
        heading = f"\nREPAIR CARD: {site}{role}\nSettings: {site}.conf, edition {edition}\n"
        assert heading in files[f"cards/{site}.txt"], site


def read_files(folder, pattern="**/*"):
    paths = [path for path in Path(folder).glob(pattern) if path.is_file()]
    return {str(path.relative_to(folder)): path.read_text() for path in paths}


def check(seed, size, extra_links, may_split, is_strict):
    print(f"valley {seed}")
    rng = random.Random(seed)
    valley = generate(rng, size, extra_links, may_split)
    folder = f"valley-{seed}"
    options = ["--strict"] if is_strict else []
    printed = run(rng, valley, folder, options)
    tables = read_tables(valley, folder)
    for destination, table in tables.items():
        targets = valley.gateways if destination == "internet" else [destination]
        check_table(valley, table, targets, is_strict)
    check_cards(valley, tables, folder)
    check_summary(tables, printed)
    check_set(valley, folder, printed, is_strict)

    # The order of the file's lines never changes a table.
    run(rng, valley, f"{folder}-again", options)
    assert read_files(f"{folder}-again", "settings/*") == read_files(folder, "settings/*")


for seed in range(120):
    check(seed, 1 + seed % 13, seed % 17, may_split=seed % 3 == 0, is_strict=seed % 4 == 0)
check(1000, 200, 200, may_split=False, is_strict=False)
