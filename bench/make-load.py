#!/usr/bin/env python3
"""Makes the load that chunkguard is timed on: FOLDER/releases and FOLDER/downloads.csv.

usage: make-load.py FOLDER [PACKAGES]

Each package has 10 versions, each a few small edits from the last, and most bundle up to three of
200 libraries. The 2,000 packages that it makes by default take about 9 GB.
"""
import os
import random
import sys

folder = sys.argv[1]
packages = int(sys.argv[2]) if len(sys.argv) > 2 else 2000
rng = random.Random(1)

# The sizes in MB of the few large packages, by their numbers.
large = {150: 20, 700: 130, 1300: 15, 1900: 35}


def noise(smallest, largest):
    return rng.randbytes(int(smallest * (largest / smallest) ** rng.random() ** 2))


def edit(content):
    at = rng.randrange(len(content))
    content[at : at + rng.randrange(200)] = rng.randbytes(rng.randrange(1, 200))


libraries = [noise(20_000, 400_000) for _ in range(200)]
popularity = [1 / (rank + 3) for rank in range(200)]

os.makedirs(f"{folder}/releases")
with open(f"{folder}/downloads.csv", "w") as listing:
    print("release,downloads", file=listing)
    for package in range(packages):
        if package in large:
            own = rng.randbytes(large[package] * 10**6)
        else:
            own = noise(50_000, 1_200_000)

        bundled = rng.choices(libraries, popularity, k=rng.choice([0, 1, 1, 2, 2, 3]))
        content = bytearray(own[: len(own) // 2] + b"".join(bundled) + own[len(own) // 2 :])
        fame = 100 * rng.paretovariate(0.7)
        for version in range(1, 11):
            name = f"package{package}-{version}.0.tar"
            with open(f"{folder}/releases/{name}", "wb") as release:
                release.write(content)

            print(f"{name},{int(fame * version * rng.random())}", file=listing)
            for _ in range(rng.randrange(4, 14)):
                edit(content)
