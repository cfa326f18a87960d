#!/usr/bin/env python3
"""Makes entries in a season of 20,000 deliveries, in 800 lots that each take the last one's remainder.

The last lot has a trace of every delivery, and its papers still have to be short and complete.
"""
import random
import re

from clerk import open_sheet

BAG_KG = 64
rng = random.Random(1)
deliveries, lots, remainder = [], [], 0
for number in range(1, 801):
    draws = [{"source": f"L{number - 1}", "weight": remainder}] if lots else []
    for _ in range(25):
        weighing = {"weight": rng.randrange(10, 90), "moisture": 7.5}
        farmer = f"Farmer{rng.randrange(3000)}"
        deliveries.append(
            {"date": "2027-01-08", "farmer": farmer, "weighing": weighing, "is_certified": True}
        )
        draws.append({"source": f"D{len(deliveries)}", "weight": weighing["weight"]})

    # Each lot gains a kilogram, so that there's gain to count at every stage.
    taken_in = sum(draw["weight"] for draw in draws)
    weighing = {"weight": taken_in + 1, "moisture": 7.5}
    lots.append({"number": number, "draws": draws, "weighing": weighing})
    remainder = weighing["weight"] % BAG_KG or BAG_KG

for lot in lots[:-1]:
    lot["dispatch"] = {"date": "2027-01-08", "sender": "Sefwi", "buyer": "Tema", "vehicle": ""}

with open_sheet(deliveries, lots) as press:
    # Hiding what's sent leaves only the last lot, and so puts the cursor on it.
    press(f"hhw\x15{taken_in + 20}\r\r", "gain of 20.00 kg, so it isn't certified.")
    press(f"w\x15{taken_in + 2}\r\r", "gain of 2.00 kg.")
    press("nEsi\r62.5\r9\ry\r\r", "D20001 is 62.50 kg")
    press("d\rTema\r\r\r", "L800-dispatch-note.txt")
    press("p1000\r", "L800-premium.txt")

with open("depot/L800-dispatch-note.txt") as file:
    note = file.read()

listed = len(re.findall(r"^D\d+ ", note, re.M))
traces = int(re.search(r"^Traces of (\d+) deliveries +yes ", note, re.M)[1])
assert "Status      Certified" in note and listed < 200 and listed + traces == len(deliveries)

with open("depot/L800-premium.txt") as file:
    premium = file.read()

paid = [int(cedis.replace(".", "")) for cedis in re.findall(r"(\S+)  _+$", premium, re.M)]
unpaid = int(re.search(r"^(\d+) farmers with nothing due .* 0\.00$", premium, re.M)[1])
assert min(paid) > 0 and sum(paid) == 100_000
assert len(paid) + unpaid == len({delivery["farmer"] for delivery in deliveries})
