#!/usr/bin/env python3
"""Pays farmers in a season of 20,000 deliveries, in 800 lots that each take the last one's remainder.

Every lot has a premium, and the accounts have to agree with the 800 lists when they're added up.
Then the farmer who's in every lot has her name corrected, and is joined to another. Last, the
sheet from before her payments is put back.
"""
import glob
import os
import re
import shutil
from collections import Counter

from clerk import open_sheet, start_program
from samples import season_of_remainders

F2, F3, F4, ESCAPE = "\x1bOQ", "\x1bOR", "\x1bOS", "\x1b[27u"
F5, F6 = "\x1b[15~", "\x1b[17~"
farmers = [f"Farmer{number:03}" for number in range(300)]
deliveries, lots = season_of_remainders(farmers, gain_kg=-3, premium=1000)

# The first farmer has a trace in every lot, and so the slowest statement.
first = deliveries[0]["farmer"]
with open_sheet(deliveries, lots) as press:
    shutil.copy("depot/sheet.json", "backup.json")
    assert press("f", "800,000.00") < 2
    assert press(f"{first}\r", "FARMER'S STATEMENT") < 2
    press(f"{F2}\x151\r\r", "P1-receipt.txt")
    press(f"{F3}\r", "is canceled.")
    press(f"{F2}\r\r", "P2-receipt.txt")
    press(F4, f"statement-{first}.txt")
    press(ESCAPE * 2 + "p\x15900\r", "1 farmer is overpaid")
    press(f"f{F4}", "Print payday-")
    press(ESCAPE, "Stage")


def read(pattern):
    assert glob.glob(f"depot/{pattern}"), pattern
    return "".join(open(path).read() for path in sorted(glob.glob(f"depot/{pattern}")))


def units(figure):
    return int(figure.replace(",", "").replace(".", ""))


def signed_for(text):
    amounts = Counter()
    for farmer, cedis in re.findall(r"^(\S+) .* (\S+)  _+$", text, re.M):
        amounts[farmer] += units(cedis)
    return amounts


def last_figure(label, text):
    return units(re.search(rf"^{label}.* (\S+)$", text, re.M)[1])


earned, payday = signed_for(read("L*-premium.txt")), read("payday-*.txt")
paid = last_figure("Amount", read("P2-receipt.txt"))
overpaid = paid - earned.pop(first)
assert overpaid > 0 and signed_for(payday) == earned
assert last_figure("Total", payday) + paid - overpaid == 79_990_000

# Each of the four figures is rounded to a gram.
statement = read(f"statement-{first}.txt")
parts = sum(last_figure(label, statement) for label in ["Dispatched", "Still at", "Lost"])
assert abs(parts - last_figure("Total", statement)) <= 2
traces = int(re.search(r"^Traces in (\d+) lots", statement, re.M)[1])
assert len(re.findall(r"^L\d+ Tema", statement, re.M)) + traces == 800

# Midnight may pass before the next payday list is written.
os.remove(*glob.glob("depot/payday-*.txt"))
fixed = read("L*-note.txt") + read("P*-receipt.txt")
with start_program() as (press, start_seconds):
    seconds = [
        press(f"f{first}{F6}\x15Farmer000\ry\r", "is now Farmer000."),
        press(F5, "Undone"),
        press(f"{F6}\x15Abena\r", "is now Abena."),
        press(f"{F6}\x15Farmer001\ry\r", "is now Farmer001."),
    ]
    press(F4, "Print payday-")
    press(ESCAPE, "Stage")

# Each divides all 800 premiums again, so the quickest is the one that the machine disturbed least.
assert min(seconds) <= start_seconds
assert read("L*-note.txt") + read("P*-receipt.txt") == fixed
earned = signed_for(read("L*-premium.txt"))
assert sum(earned.values()) == 79_990_000 and not {first, "Abena"} & earned.keys()
assert signed_for(read("payday-*.txt")) == earned - Counter(Farmer001=paid)

with start_program() as (press, _):
    shutil.copy("backup.json", "depot/sheet.json")
    files = read("*")
    press("l", "Quit and start again")

assert read("*") == files
with start_program() as (press, _):
    press("", "P2's receipt")
    assert read("*") == files
    press("y\r", "new delivery")
