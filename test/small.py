#!/usr/bin/env python3
# Compares the built program's page with a model's, for several hundred small random recipes.
from collections import Counter
from fractions import Fraction

from checks import check

drawn = Counter()
for seed in range(400):
    drawn.update(check(seed, height=1 + seed % 41 if seed < 200 else 1 + seed % 8))
for seed in range(400, 520):
    drawn.update(check(seed, height=1 + seed % 41, max_limited=[1, 2, 4][seed % 3]))
for seed in range(520, 660):
    pace = Fraction(1 + seed % 7, 1 + seed % 5)
    drawn.update(check(seed, height=1 + seed % 23, max_limited=[0, 1, 2, 4][seed % 4], pace=pace))
assert all(drawn.values()), f"some kind of recipe was never drawn: {drawn}"
