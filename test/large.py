#!/usr/bin/env python3
# Runs the built program on a design far larger than a real phone's, whose totals are known.
import json
import os
import string
import subprocess

FEATURES, RIGHTS_PER_FEATURE, LICENSES, MARKETS, UNITS = 50, 6, 150, 200, 1_000_000

codes = [a + b for a in string.ascii_uppercase for b in string.ascii_uppercase]
countries = [code for code in codes if code not in ("EU", "EP", "WO", "UK")][:MARKETS]
rights = [f"right {n}" for n in range(FEATURES * RIGHTS_PER_FEATURE)]

# Each license sells two rights for 0.02, and every one of them is halved.
design = {
    "components": [{"name": f"part {n}", "price": 1} for n in range(FEATURES)],
    "features": [
        {
            "name": f"feature {n}",
            "adds": [f"part {n}"],
            "uses": [
                {"right": right, "component": f"part {n}"}
                for right in rights[n * RIGHTS_PER_FEATURE:(n + 1) * RIGHTS_PER_FEATURE]
            ],
        }
        for n in range(FEATURES)
    ],
    "sales": [
        {"made_in": "CN", "sold_in": country, "units": UNITS, "device_price": 500}
        for country in countries
    ],
    "licenses": [
        {
            "name": f"license {n}",
            "pool": n % 10 == 0,
            "territory": {"countries": countries},
            "fees": [{"rights": rights[2 * n:2 * n + 2], "price": {"per_device": 0.02}}],
        }
        for n in range(LICENSES)
    ],
    "reductions": [
        {"license": f"license {n}", "relief": {"percent_off": 50}} for n in range(LICENSES)
    ],
}


def assess():
    run = subprocess.run(
        [os.environ["PROGRAM"], "--json"],
        input=json.dumps(design).encode(), stdout=subprocess.PIPE, check=True,
    )
    return json.loads(run.stdout)


answer = assess()
assert answer["per_device"] == 1.5, answer["per_device"]
assert answer["total"] == 1.5 * MARKETS * UNITS, answer["total"]
assert [saving["per_device"] for saving in answer["savings"]] == [0.03] * FEATURES

# Each license runs to 2,000,000. Every other tier is half price, which takes a quarter off.
for license in design["licenses"]:
    tiers = [{"above": n * 20 * UNITS, "percent_off": n % 2 * 50} for n in range(10)]
    license["yearly"] = {"tiers": tiers, "maximum": 1_400_000, "fixed_fee": 1_000}

answer = assess()
assert answer["accounts"] == [
    {
        "license": f"license {n}", "devices": MARKETS * UNITS, "running": 2_000_000,
        "discount": 500_000, "adjustment": -100_000, "fixed_fee": 1_000, "total": 1_401_000,
    }
    for n in range(LICENSES)
], answer["accounts"][0]
assert answer["total"] == LICENSES * 1_401_000, answer["total"]
assert [saving["total"] for saving in answer["savings"]] == [3 * 1_401_000] * FEATURES

# Half the countries are half price, each by a rate of its own. That takes another quarter off.
for license in design["licenses"]:
    license["regional_rates"] = [
        {"sold_in": [country], "percent_off": 50} for country in countries[::2]
    ]

answer = assess()
assert [market["per_device"] for market in answer["markets"]] == [0.75, 1.5] * (MARKETS // 2)
assert answer["total"] == LICENSES * 1_126_000, answer["total"]
assert [saving["total"] for saving in answer["savings"]] == [3 * 1_126_000] * FEATURES
