"""Builds large sheets in the form of sheet.json, for the scripts beside this."""
import random

BAG_KG = 64


def delivery(farmer, weighing):
    return {"date": "2027-01-08", "farmer": farmer, "weighing": weighing, "is_certified": True}


def taken_in(lot):
    return sum(draw["weight"] for draw in lot["draws"])


def season_of_remainders(farmers, gain_kg, premium=0):
    """Returns 20,000 deliveries, and 800 dispatched lots that each take the last one's remainder.

    Each lot weighs `gain_kg` more than it took in.
    """
    rng = random.Random(1)
    sent = {"date": "2027-01-08", "sender": "Sefwi", "buyer": "Tema", "vehicle": "", "premium": premium}
    deliveries, lots, remainder = [], [], 0
    for number in range(1, 801):
        draws = [{"source": f"L{number - 1}", "weight": remainder}] if lots else []
        for _ in range(25):
            weighing = {"weight": rng.randrange(10, 90), "moisture": 7.5}
            deliveries.append(delivery(rng.choice(farmers), weighing))
            draws.append({"source": f"D{len(deliveries)}", "weight": weighing["weight"]})

        lot = {"number": number, "draws": draws, "dispatch": sent}
        lot["weighing"] = {"weight": taken_in(lot) + gain_kg, "moisture": 7.5}
        lots.append(lot)
        remainder = lot["weighing"]["weight"] % BAG_KG or BAG_KG

    return deliveries, lots
