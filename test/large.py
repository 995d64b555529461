#!/usr/bin/env python3
# Runs the built program on random recipes, one of them huge, and checks the rules on what it prints.
import os, random, re, subprocess
from fractions import Fraction

STEP = re.compile(r"(\d+)\. \[(\d+):(\d\d)\] (?:Meanwhile, s|S)tir-(\d+) (.*?)\.")


def draw(rng, height):
    """Returns the drawing, each row's amount, and each step's (work, wait, inputs)."""
    amounts = [Fraction(rng.randint(1, 20), rng.randint(1, 12)) for _ in range(height)]
    lines = [f"{amount} g food-{row}".ljust(24) for row, amount in enumerate(amounts)]
    pieces = [(row, row, f"food-{row}") for row in range(height)]
    steps = []
    while len(pieces) > 1:
        gathered, at = [], 0
        while at < len(pieces):
            taken = pieces[at : at + rng.randint(1, 4)]
            at += len(taken)
            top, bottom = taken[0][0], taken[-1][1]
            work, wait = rng.randint(0, 10), rng.choice([0, rng.randint(1, 90)])
            label = f"stir-{len(steps)} ({work} min, wait {wait} min)"
            for row in range(top, bottom + 1):
                mark = "]" if top == bottom else {top: "\\", bottom: "/"}.get(row, "|")
                lines[row] += f"{mark} {label if row == top else ''}".ljust(36)
            gathered.append((top, bottom, len(steps)))
            steps.append((work, wait, [piece[2] for piece in taken]))
        pieces = gathered
    return "\n".join(lines + ["1 g spare"]), amounts, steps


def check(seed, height):
    text, amounts, steps = draw(random.Random(seed), height)
    command = [os.environ["PROGRAM"], "--scale", "5/7"]
    page = subprocess.run(command, input=text, text=True, stdout=subprocess.PIPE, check=True).stdout
    assert f"- 5/7 g spare, on line {height + 1}\n" in page

    bought = {food: said for said, food in re.findall(r"(?m)^- (.*) g (food-\d+)$", page)}
    assert len(bought) == height
    for row, amount in enumerate(amounts):
        assert sum(map(Fraction, bought[f"food-{row}"].split())) == amount * Fraction(5, 7)

    hands_free, ready, numbers = 0, {}, {}
    for number, hours, minutes, name, said in STEP.findall(page):
        step, start = int(name), int(hours) * 60 + int(minutes)
        work, wait, inputs = steps[step]
        assert step not in ready and start >= hands_free, (seed, number)
        mentions = re.split(", | and ", said)
        assert len(mentions) == len(inputs), (seed, number)
        for mention, source in zip(mentions, inputs):
            if source in bought:
                assert mention == f"{bought[source]} g {source}", (seed, number)
            else:
                assert mention.endswith(f" from step {numbers[source]}"), (seed, number)
                assert start >= ready[source], (seed, number)
        hands_free, ready[step], numbers[step] = start + work, start + work + wait, number
    assert len(ready) == len(steps)


def check_long_amount(pairs):
    """Any number of further amounts may follow the first."""
    text = "1 cup" + " + 1 and 1/2 tsp (7 or 8 ml)" * pairs + " milk ] warm (1 min)"
    command = [os.environ["PROGRAM"], "--scale", "2"]
    page = subprocess.run(command, input=text, text=True, stdout=subprocess.PIPE, check=True).stdout
    milk = "2 cups" + " plus 3 tsp (14 to 16 ml)" * pairs + " milk"
    assert f"\n- {milk}\n" in page and f"] Warm {milk}. " in page


for seed in range(40):
    check(seed, height=2 + seed)
check(0, height=10_000)
check_long_amount(pairs=50_000)
