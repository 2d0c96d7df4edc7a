"""Prints JSON Lines for the benchmark. Usage: make_data.py orders|logs|metrics|sparse COUNT"""

import datetime
import itertools
import json
import random
import sys
import uuid

rng = random.Random(1)
SYLLABLES = "an be cor da el fi gu hal in jo ka lo mi nor or pe qui ra son ti ur ve wen".split()
WORDS = ["".join(rng.choices(SYLLABLES, k=rng.randint(1, 3))) for _ in range(3000)]
RANK_TOTALS = list(itertools.accumulate(1 / rank for rank in range(1, 3001)))


def popular(items):
    """Picks from 3,000 items, with the first ones far more likely."""
    return rng.choices(items, cum_weights=RANK_TOTALS)[0]


def random_id():
    return str(uuid.UUID(int=rng.getrandbits(128), version=4))


def moment(i):
    offset = datetime.timedelta(milliseconds=i * 250 + rng.randrange(250))
    return (datetime.datetime(2027, 1, 7) + offset).isoformat(timespec="milliseconds") + "Z"


CUSTOMERS = [
    {"id": rng.randrange(10**8), "email": f"{word}@example.com", "city": rng.choice(WORDS[:80])}
    for word in WORDS
]
PRODUCTS = [{"sku": f"SKU-{rng.randrange(10**6)}", "price": rng.randrange(9999) / 100} for _ in WORDS]


def orders(i):
    order = {
        "id": 70_000_000 + i,
        "created_at": moment(i),
        "status": rng.choices(["paid", "pending", "refunded"], [90, 8, 2])[0],
        "customer": popular(CUSTOMERS),
        "items": [
            {**popular(PRODUCTS), "quantity": rng.choice([1, 1, 1, 2, 3]), "gift": rng.random() < 0.03}
            for _ in range(rng.randint(1, 4))
        ],
        "currency": "EUR",
    }
    if rng.random() < 0.2:
        order["note"] = " ".join(popular(WORDS) for _ in range(rng.randint(3, 20)))
    return order


def logs(i):
    return {
        "time": moment(i),
        "level": rng.choices(["info", "warn", "error"], [95, 4, 1])[0],
        "request_id": random_id(),
        "http": {
            "method": rng.choices(["GET", "POST"], [4, 1])[0],
            "url": f"/api/v2/{rng.choice(WORDS[:12])}/{rng.randrange(10**6)}",
            "status": rng.choices([200, 304, 404, 500], [85, 10, 4, 1])[0],
            "ms": round(rng.lognormvariate(3, 1), 2),
        },
        "host": f"web-{rng.randrange(40)}.internal",
    }


LEVELS = [rng.uniform(10, 90) for _ in range(4)]


def metrics(i):
    for k in range(4):
        LEVELS[k] += rng.gauss(0, 0.05)
    a, b, x, y = (round(level, 3) for level in LEVELS)
    return {"ts": 1_799_280_000 + 15 * i, "load": {"cpu": a, "memory": b}, "at": [x, y], "ok": True}


def sparse(_):
    """Has more shapes than the table holds."""
    return {word: rng.randrange(4) for word in WORDS[:30] if rng.random() < 0.6}


make = {f.__name__: f for f in (orders, logs, metrics, sparse)}[sys.argv[1]]
for i in range(int(sys.argv[2])):
    print(json.dumps(make(i), separators=(",", ":")))
