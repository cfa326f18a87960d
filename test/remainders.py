#!/usr/bin/env python3
"""Makes entries in a season of 20,000 deliveries, in 800 lots that each take the last one's remainder.

The last lot has a trace of every delivery, and its papers still have to be short and complete.
"""
import re

from clerk import open_sheet
from samples import season_of_remainders, taken_in

# Each lot gains a kilogram, so that there's gain to count at every stage.
deliveries, lots = season_of_remainders([f"Farmer{number}" for number in range(3000)], gain_kg=1)
del lots[-1]["dispatch"]
last_kg = taken_in(lots[-1])

with open_sheet(deliveries, lots) as press:
    # Hiding what's sent leaves only the last lot, and so puts the cursor on it.
    press(f"hhw\x15{last_kg + 20}\r\r", "gain of 20.00 kg, so it isn't certified.")
    press(f"w\x15{last_kg + 2}\r\r", "gain of 2.00 kg.")
    press("nEsi\r62.5\r9\ry\r\r", "D20001 is 62.50 kg")
    press("d\rTema\r\r\r", "L800-dispatch-note.txt")
    press("p1000\r", "L800-premium.txt")

with open("depot/L800-dispatch-note.txt") as file:
    note = file.read()

listed = len(re.findall(r"^D\d+ ", note, re.M))
traces = int(re.search(r"^Traces of (\d+) deliveries +yes ", note, re.M)[1])
assert "Status      Certified" in note and listed < 200 and listed + traces == len(deliveries)

with open("depot/L800-premium.txt") as file:
    premium = file.read()

paid = [int(cedis.replace(".", "")) for cedis in re.findall(r"(\S+)  _+$", premium, re.M)]
unpaid = int(re.search(r"^(\d+) farmers with nothing due .* 0\.00$", premium, re.M)[1])
assert min(paid) > 0 and sum(paid) == 100_000
assert len(paid) + unpaid == len({delivery["farmer"] for delivery in deliveries})
