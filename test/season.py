#!/usr/bin/env python3
"""Opens a very large season in the built program, and checks its premium against exact fractions.

20,000 deliveries are dried in 800 lots. Those are combined into 40, and those into one.
"""
import random
from collections import defaultdict
from fractions import Fraction

from clerk import open_sheet
from samples import delivery

PREMIUM_PESEWAS = 123456789
rng = random.Random(1)
deliveries, lots = [], []


def weighing(kg):
    return {"weight": kg, "moisture": rng.randrange(70, 120) / 10}


def add_delivery():
    """Returns its code, its weighing and each farmer's fraction of it."""
    farmer = f"Farmer{rng.randrange(3000)}"
    reading = weighing(rng.randrange(10, 90))
    deliveries.append(delivery(farmer, reading))
    return f"D{len(deliveries)}", reading, {farmer: Fraction(1)}


def add_lot(sources):
    """Takes all of each source, and returns what add_delivery does."""
    dry = [reading["weight"] * (1000 - round(reading["moisture"] * 10)) for _, reading, _ in sources]
    fractions = defaultdict(Fraction)
    for part, (_, _, farmers) in zip(dry, sources):
        for farmer, fraction in farmers.items():
            fractions[farmer] += fraction * Fraction(part, sum(dry))

    out = weighing(sum(dry) // 935)
    draws = [{"source": code, "weight": reading["weight"]} for code, reading, _ in sources]
    lots.append({"number": len(lots) + 1, "draws": draws, "weighing": out})
    return f"L{len(lots)}", out, fractions


dried = [add_lot([add_delivery() for _ in range(25)]) for _ in range(800)]
_, _, fractions = add_lot([add_lot(dried[at : at + 20]) for at in range(0, 800, 20)])
with open_sheet(deliveries, lots) as press:
    press("\x1b[B" * 20 + "?", "Moving")
    press("qnEsi\r62.5\r9\ry\r\r", "D20001 is 62.50 kg")

    # Hiding what's used up leaves only the last lot, and so puts the cursor on it.
    press("hhdSefwi\rTema\r\r\r", "L841-dispatch-note.txt")
    press(f"p{PREMIUM_PESEWAS / 100}\r", "L841-premium.txt")

with open("depot/L841-premium.txt") as file:
    rows = [line.split() for line in file if line.endswith("_\n")]

paid = {row[0]: int(row[3].replace(",", "").replace(".", "")) for row in rows}
assert paid.keys() == fractions.keys() and sum(paid.values()) == PREMIUM_PESEWAS
for farmer, fraction in fractions.items():
    assert abs(paid[farmer] - PREMIUM_PESEWAS * fraction) < 1, farmer
