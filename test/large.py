#!/usr/bin/env python3
"""Splits and joins large ACH files and a large delimited one with the built program, $PROGRAM,
and checks the parts without its help. It runs in an empty folder. An argument sets the size."""
import json
import os
import random
import subprocess
import sys
import time
from pathlib import Path

EXAMPLES = Path(__file__).resolve().parent.parent / "examples"
DETAILS = int(sys.argv[1]) if len(sys.argv) > 1 else 200_000
rng = random.Random(1)


def run(*arguments, timeout=None):
    start = time.monotonic()
    subprocess.run([os.environ["PROGRAM"], *map(str, arguments)], check=True, stdout=subprocess.DEVNULL,
                   timeout=timeout)
    print(f"{time.monotonic() - start:.1f} s: {arguments[0]} {arguments[1]} {arguments[-2]} {arguments[-1]}")


def read(path):
    """Unlike read_text, this leaves line endings as they are."""
    return Path(path).read_bytes().decode()


def split_and_join(name, text, layout, option, limit, *more, timeout=None):
    """Returns the text of each part."""
    Path(name).write_bytes(text.encode())
    folder = Path(f"{name}{option}")
    run("split", name, "--layout", EXAMPLES / layout, "--out", folder, option, limit, *more, timeout=timeout)
    run("join", folder, "--out", f"{folder}.joined")
    assert read(f"{folder}.joined") == text
    entries = json.loads((folder / "manifest.json").read_text())["parts"]
    assert len(entries) > 1
    return [read(folder / entry["file"]["name"]) for entry in entries]


def ach_totals(lines):
    details = [line for line in lines if line[0] == "6"]
    entry_hash = sum(int(line[3:11]) for line in details) % 10**10
    debits = sum(int(line[29:39]) for line in details if line[1:3] in ("27", "55"))
    credits = sum(int(line[29:39]) for line in details if line[1:3] == "22")
    return f"{entry_hash:010}{debits:012}{credits:012}"


def ach_file(batches, modifier):
    lines = ["1".ljust(33) + modifier]
    for number, batch in enumerate(batches, 1):
        trailer = f"8200{len(batch):06}{ach_totals(batch)}"
        lines += ["5".ljust(87) + f"{number:07}", *batch, trailer.ljust(87) + f"{number:07}"]
    entries = [line for batch in batches for line in batch]
    lines.append(f"9{len(batches):06}{len(lines) // 10 + 1:06}{len(entries):08}{ach_totals(entries)}")
    lines += ["9" * 94] * (-len(lines) % 10)
    return "".join(line.ljust(94) + "\n" for line in lines)


def ach_batches(text):
    batches = []
    for line in text.splitlines():
        if line[0] == "5":
            batches.append([])
        elif line[0] in "67":
            batches[-1].append(line)
    return batches


def check_ach():
    batches = [[]]
    for trace in range(1, DETAILS + 1):
        if rng.random() < 0.001:
            batches.append([])
        start = f"6{rng.choice(['22', '27', '55'])}{rng.randrange(10**9):09}".ljust(29)
        batches[-1].append(f"{start}{rng.randrange(100_000):010}".ljust(79) + f"09100001{trace:07}")
        if rng.random() < 0.1:
            batches[-1].append(rng.choice(["798", "799"]).ljust(79) + f"09100001{trace:07}")
        if rng.random() < 0.2:
            batches[-1].append("705".ljust(83) + f"0001{trace:07}")
    text = ach_file(batches, "A")
    for option, limit, measure in [
        ("--max-records", DETAILS // 8, lambda part: part.count("\n")),
        ("--max-bytes", len(text) // 3, len),
    ]:
        parts = split_and_join("big.ach", text, "ach.json", option, limit)
        for index, part in enumerate(parts):
            assert measure(part) <= limit
            assert part == ach_file(ach_batches(part), chr(ord("A") + index))
        assert [line for part in parts for batch in ach_batches(part) for line in batch] == [
            line for batch in batches for line in batch
        ]
    check_line_endings(text)


def check_line_endings(text):
    """Converts an ACH file that mixes its endings, and lacks the last."""
    mixed = "".join(line + rng.choice(["\n", "\r\n"]) for line in text.splitlines()).rstrip("\r\n")
    limit = len(text) // 3
    for name, ending in [("lf", "\n"), ("crlf", "\r\n")]:
        parts = split_and_join(f"{name}.ach", mixed, "ach.json", "--max-bytes", limit, "--line-ending", name)
        for index, part in enumerate(parts):
            assert len(part) <= limit
            assert part == ach_file(ach_batches(part), chr(ord("A") + index)).replace("\n", ending)
        assert [line for part in parts for batch in ach_batches(part) for line in batch] == [
            line for batch in ach_batches(text) for line in batch
        ]


def balanced(batch):
    """Puts the offset of a batch's debits before it, and that of its credits after."""
    def offset(code, of):
        total = sum(int(line[29:39]) for line in batch if line[1:3] in of)
        return [f"{f'6{code}091000019':29}{total:010}{'':15}OFFSET".ljust(94)] if total else []

    return offset("22", ["27", "55"]) + batch + offset("27", ["22"])


def check_offsets():
    batches = [[]]
    for trace in range(DETAILS):
        if batches[-1] and rng.random() < (0.1 if trace < DETAILS // 2 else 0.00001):
            batches.append([])
        start = f"6{rng.choice(['22', '27', '55'])}{rng.randrange(10**9):09}".ljust(29)
        batches[-1].append(f"{start}{rng.randrange(10_000):010}".ljust(79) + f"09100001{trace:07}")
    entries = [line for batch in batches for line in batch]
    text = ach_file([balanced(batch) for batch in batches], "A")
    dollars, found = DETAILS * 10, []
    parts = split_and_join("balanced.ach", text, "ach-balanced.json", "--max-value", dollars)
    for index, part in enumerate(parts):
        own = [[line for line in batch if "OFFSET" not in line] for batch in ach_batches(part)]
        assert part == ach_file([balanced(batch) for batch in own], chr(ord("A") + index))
        assert sum(int(line[29:39]) for batch in ach_batches(part) for line in batch) <= dollars * 100
        found += [line for batch in own for line in batch]
    assert found == entries


def check_reversals():
    """A tenth of the details reverse one that may be far away. Each is named for its first number,
    and a reversal for its detail's too."""
    lines, total = ["FILE,Acme,today,1", "BATCH,1,all"], 0
    for number in range(1, DETAILS + 1):
        amount = rng.randrange(1000)
        if number > 1 and rng.random() < 0.1:
            target = rng.randrange(1, number)
            lines.append(f"REV,{number},{number} {target},{amount}.00,{target}")
            total -= amount
        else:
            lines.append(f"PAY,{number},{number},{amount}.00")
            total += amount
    lines += [f"TOTAL,1,{DETAILS},{total}.00", f"END,1,{DETAILS + 4},{total}.00", ""]
    limit, names, net = 500_000, [], 0
    for part in split_and_join("big.csv", "\n".join(lines), "payments.json", "--max-value", limit):
        rows = [line.split(",") for line in part.splitlines()]
        details = rows[2:-2]
        own = [row[2].split()[0] for row in details]
        assert sum(int(row[3][:-3]) for row in details) <= limit
        assert all(own[int(row[4]) - 1] == row[2].split()[1] for row in details if row[0] == "REV")
        names += map(int, own)
        net += int(rows[-1][3][:-3])
    assert sorted(names) == list(range(1, DETAILS + 1)) and net == total


def check_net_total(width):
    """The trailer's total is always zero, while the offset's share rises and falls by far more."""
    def detail(name, tag, last=9, **more):
        return {"name": name, "role": "detail", "match": {"1": [tag]}, "amount": f"2-{last}", **more}

    offset = {"at": "2-13", "holds": "offset", "of": ["credit"], "minus": ["debit"]}
    total = {"at": f"2-{width + 1}", "holds": "sum", "of": ["credit"], "minus": ["debit", "offset"]}
    Path("net.json").write_text(json.dumps({"records": [
        detail("credit", "C"),
        detail("debit", "D"),
        detail("offset", "O", 13, controls=[offset]),
        {"role": "file_trailer", "match": {"1": ["T"]}, "controls": [total]},
    ]}))
    credit, debit, trailer = "C00200000\n", "D00050000\n", f"T{0:0{width}}\n"
    start = credit * 200_000 + debit * 160_000
    text = f"{start}{credit * 120_000}O056000000000\n{trailer}"
    layout = Path("net.json").resolve()
    parts = split_and_join(f"net{width}.dat", text, layout, "--max-records", 400_000, timeout=30)
    assert parts == [
        f"{start}{credit * 39_998}O039999600000\n{trailer}",
        f"{credit * 80_002}O016000400000\n{trailer}",
    ]


check_net_total(8)
check_net_total(1)
check_ach()
check_offsets()
check_reversals()
