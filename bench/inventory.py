"""Prints a file server's inventory in a crawl's order: inventory.py ROWS FIRST_INODE SEED."""
import itertools
import random
import sys

# A quarter of the rows are under /srv/projects, an eighth are logs, and 2% are user007's.
TOPS = [("home", 0.3), ("projects", 0.25), ("backup", 0.15), ("shared", 0.2), ("media", 0.1)]
KINDS = {
    "image": 27, "document": 20, "source": 15, "log": 12.5, "text": 8, "archive": 5.5,
    "audio": 4, "video": 3, "binary": 2, "config": 1.5, "database": 1, "other": 0.5,
}
OWNERS = [f"user{number:03}" for number in range(1, 501)]
WORDS = "report draft data build notes photo scan invoice test plan export final old team".split()
OLDEST, NEWEST = 1_400_000_000, 1_800_000_000


def main(count, inode, seed):
    rng = random.Random(seed)
    owner_weights = list(itertools.accumulate(1 / rank for rank in range(1, 501)))
    kinds, kind_weights = list(KINDS), list(itertools.accumulate(KINDS.values()))
    for top, share in TOPS:
        left, parent = round(count * share), ""
        while left > 0:
            if not parent or rng.random() < 0.05:
                parent = f"{rng.choice(WORDS)}{rng.randrange(1000)}"
            folder = f"/srv/{top}/{parent}/{rng.choice(WORDS)}{rng.randrange(10000)}"
            owner = rng.choices(OWNERS, cum_weights=owner_weights)[0]
            age = rng.randrange(OLDEST, NEWEST)
            files = min(left, rng.randint(1, 200))
            left -= files
            for kind in rng.choices(kinds, cum_weights=kind_weights, k=files):
                name = f"{rng.choice(WORDS)}_{rng.randrange(1 << 24):06x}.{kind[:3]}"
                size = int(rng.lognormvariate(10, 2.5))
                modified = age + rng.randrange(7 * 86400)
                inode += rng.randint(1, 3)
                print(f"{folder}/{name}\t{owner}\t{kind}\t{size}\t{modified}\t{inode}")


main(*map(int, sys.argv[1:]))
