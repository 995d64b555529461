#!/usr/bin/env python3
# Runs the built program on random recipes, some of them huge, and checks the rules on what it prints.
#
# Only the order of the steps and their starts are read from the page. They're checked against the
# rules, and all the rest of the page is worked out here and compared.
import math, os, random, re, subprocess
from collections import Counter
from dataclasses import dataclass, field
from fractions import Fraction

START = re.compile(r"\d+\. \[(\d+):(\d\d)(?::(\d\d))?\] .*?[Ss]tir-(\d+)")
MEASURES = ["g", "tbsp", "cup"]


@dataclass
class Row:
    line: int
    name: str
    amounts: list  # Each is (low, high, unit). Any after the first are further amounts.


@dataclass
class Step:
    id: int
    line: int
    work: int
    wait: int
    inputs: list  # These are Rows and Steps, from the top down.
    has_food: bool
    limit: int = None


@dataclass
class Recipe:
    has_seconds: bool
    serves: int
    max_limited: int  # No step takes more inputs with limits than this.
    lines: list = field(default_factory=list)
    rows: list = field(default_factory=list)
    steps: list = field(default_factory=list)
    dish: Step = None


def number(value):
    units, part = divmod(value, 1)
    return " ".join(str(piece) for piece in [units, part] if piece)


def duration(seconds):
    parts = [(seconds // 3600, "h"), (seconds // 60 % 60, "min"), (seconds % 60, "s")]
    return " ".join(f"{count} {unit}" for count, unit in parts if count) or "0 min"


def ingredient(name, amounts, factor):
    said = []
    for low, high, unit in amounts:
        low, high = low * factor, high * factor
        count = number(low) if low == high else f"{number(low)} to {number(high)}"
        plural = "s" if high > 1 and unit in ("cup", None) else ""
        if unit is None:
            return f"{count} {name}{plural}"
        said.append(f"{count} {unit}{plural}")
    return f"{' plus '.join(said)} {name}".strip()


def draw_amount(rng, unit):
    low = Fraction(rng.randint(1, 20), rng.randint(1, 12))
    return low, low + rng.choice([0, 0, 0, Fraction(rng.randint(1, 5), 3)]), unit


def draw_row(rng, line):
    name = rng.choice(["flour", "Flour", "milk", "egg", f"food-{line}", "food-0"])
    if name == "egg":
        return Row(line, name, [draw_amount(rng, None)])
    count = rng.choice([0, 1, 1, 1, 1, 2, 3])
    return Row(line, name, [draw_amount(rng, rng.choice(MEASURES)) for _ in range(count)])


def draw_time(rng, recipe, minutes):
    odd = rng.randint(0, 59) if recipe.has_seconds and rng.random() < 0.3 else 0
    return rng.choice([0, rng.randint(1, minutes), rng.randint(1, minutes)]) * 60 + odd


def draw_margin(rng, recipe, height, has_food):
    """Adds lines, and returns a piece (top, bottom, source) for each. A blank one has no source."""
    pieces = []
    for at in range(height):
        line = len(recipe.lines) + 1
        is_blank = not (has_food and at == height // 2) and rng.random() < 0.2
        row = None if is_blank else draw_row(rng, line)
        recipe.rows += [row] if row else []
        recipe.lines.append(ingredient(row.name, row.amounts, 1) if row else "")
        pieces.append((line, line, row))
    return pieces


def draw_wait(rng, recipe, step, may_have_limit):
    """Returns the step's wait as it's written, and perhaps gives it a limit."""
    if not may_have_limit or rng.random() < 0.4:
        return duration(step.wait)
    step.limit = step.wait + draw_time(rng, recipe, 15)
    if step.limit == step.wait:
        return f"exactly {duration(step.wait)}"
    if step.wait == 0:
        return f"up to {duration(step.limit)}"
    return rng.choice([f"{step.wait}-{step.limit} s", f"{duration(step.wait)} to {duration(step.limit)}"])


def draw_brackets(rng, recipe, pieces, level):
    """Adds a column of brackets around runs of the pieces, and returns the new pieces."""
    gathered, at = [], 0
    while at < len(pieces):
        taken = pieces[at : at + rng.randint(1, 4)]
        at += len(taken)
        top, bottom = taken[0][0], taken[-1][1]
        inputs = [source for _, _, source in taken if source]
        has_food = any(isinstance(source, Row) or source.has_food for source in inputs)
        work, wait = draw_time(rng, recipe, 10), draw_time(rng, recipe, 90)
        step = Step(len(recipe.steps), top, work, wait, inputs, has_food)
        recipe.steps.append(step)
        # A bracket takes at most four steps, and they're next to each other.
        may_have_limit = step.id % 4 < recipe.max_limited
        label = f"stir-{step.id} ({work} s, wait {draw_wait(rng, recipe, step, may_have_limit)})"
        for line in range(top, bottom + 1):
            mark = "]" if top == bottom else {top: "\\", bottom: "/"}.get(line, "|")
            before = recipe.lines[line - 1].ljust(100 + 75 * level)
            recipe.lines[line - 1] = f"{before}{mark} {label if line == top else ''}"
        gathered.append((top, bottom, step))
    return gathered


def draw(rng, height, max_limited):
    """Draws a dish of this height, between two parts that don't reach it."""
    recipe = Recipe(has_seconds=rng.random() < 0.5, serves=rng.randint(1, 9), max_limited=max_limited)
    recipe.lines.append(f"Serves {recipe.serves}")
    above = draw_margin(rng, recipe, rng.randint(0, 4), has_food=False)
    pieces = draw_margin(rng, recipe, height, has_food=True)
    below = draw_margin(rng, recipe, rng.randint(0, 4), has_food=False)
    level = 0
    while level == 0 or len(pieces) > 1:
        # The other parts stay a column to the left of the dish.
        if level > 0 and rng.random() < 0.6:
            above = draw_brackets(rng, recipe, above, level - 1)
            below = draw_brackets(rng, recipe, below, level - 1)
        pieces = draw_brackets(rng, recipe, pieces, level)
        level += 1
    recipe.dish = pieces[0][2]
    return recipe


def feeding(step):
    """Yields the step, and each row and step that ends up in it."""
    yield step
    for source in step.inputs:
        yield from feeding(source) if isinstance(source, Step) else [source]


def read_timetable(recipe, needed, page):
    """Returns each step's start by its id, in the page's order, if one cook can keep to them."""
    starts, hands_free = {}, 0
    for hours, minutes, seconds, name in START.findall(page):
        step = recipe.steps[int(name)]
        start = int(hours) * 3600 + int(minutes) * 60 + int(seconds or 0)
        assert step.id not in starts and start >= hands_free, step.id
        for source in step.inputs:
            if isinstance(source, Step):
                waited = start - starts[source.id] - source.work
                assert waited >= source.wait and (source.limit is None or waited <= source.limit), step.id
        starts[step.id], hands_free = start, start + step.work
    assert set(starts) == {step.id for step in needed} and min(starts.values()) == 0
    return starts


def shopping_list(used, factor):
    by_name = {}
    for row in used:
        can_add = len(row.amounts) == 1 and not row.name.startswith("food-")
        key = row.amounts[0][2] if can_add else row.line
        by_name.setdefault(row.name.lower(), {}).setdefault(key, []).append(row)
    for rows in (rows for by_unit in by_name.values() for rows in by_unit.values()):
        amounts = rows[0].amounts
        if len(rows) > 1:
            lows, highs, units = zip(*(row.amounts[0] for row in rows))
            amounts = [(sum(lows), sum(highs), units[0])]
        yield f"- {ingredient(rows[0].name, amounts, factor)}"


def listed(things):
    return " and ".join([", ".join(things[:-1]), things[-1]]) if things[1:] else "".join(things)


def needs_seconds(step):
    return any(time % 60 for time in [step.work, step.wait, step.limit or 0])


def instructions(recipe, starts, factor):
    steps = [recipe.steps[id] for id in starts]
    shows_seconds = any(needs_seconds(step) for step in steps)
    takers = {each.id: step for step in steps for each in step.inputs if isinstance(each, Step)}

    def clock(time):
        return f"{time // 3600}:{time // 60 % 60:02}" + (f":{time % 60:02}" if shows_seconds else "")

    numbers, names, ready = {}, {}, 0
    for step in steps:
        start, foods, jobs = starts[step.id], [], []
        for source in step.inputs:
            if isinstance(source, Row):
                said = ingredient(source.name, source.amounts, factor)
                name = "mixture" if source.name.startswith("food-") else said.split()[-1]  # It has a numeral.
                foods.append((name, said))
            elif source.has_food:
                name = names[source.id]
                foods.append((name, f"the {name} from step {numbers[source.id]}"))
            else:
                jobs.append(numbers[source.id])
        numbers[step.id] = len(numbers) + 1
        names[step.id] = foods[0][0] if len(foods) == 1 else "mixture"

        verb = "Meanwhile, stir" if start < ready else "Stir"
        if jobs:
            which = listed([str(job) for job in sorted(jobs)])
            verb = f"Once steps {which} are ready, stir" if jobs[1:] else f"Once step {which} is ready, stir"
        ready = start + step.work + step.wait
        line = f"{numbers[step.id]}. [{clock(start)}] {verb}-{step.id} {listed([said for _, said in foods])}"
        line = line.rstrip() + "."
        if step.work:
            line += f" Work for {duration(step.work)}" + (", then leave" if step.wait else ".")
        if step.wait:
            line += f"{'' if step.work else ' Leave'} for {duration(step.wait)}, until {clock(ready)}."
            if step.limit is None and step.id in takers and (taken := starts[takers[step.id].id]) > ready:
                line += f" Set a timer, as the step that takes it isn't until {clock(taken)}."
        if step.limit is not None:
            line += f" Don't leave it past {clock(start + step.work + step.limit)}."
        yield line
    yield from ["", f"Ready at {clock(ready)}."]


def expected_page(recipe, used, starts, factor, pace):
    def row_line(row):
        return f"- {ingredient(row.name, row.amounts, factor)}, on line {row.line}"

    def section(title, lines):
        return ["", f"## {title}", ""] + lines if lines else []

    used_lines = {row.line for row in used}
    unused = [row_line(row) for row in recipe.rows if row.line not in used_lines]
    unused += [f'- the step "stir-{s.id}", on line {s.line}' for s in recipe.steps if s.id not in starts]
    times = "Times" if pace == 1 else f"Work is multiplied by {number(pace)}, and rounded up. Waits"
    times += ", and numbers in the actions, are as written."
    scaling = [f"Amounts are multiplied by {number(factor)}. {times}"]
    if doubtful := [row_line(row) for row in used if not row.amounts or row.name.startswith("food-")]:
        scaling += ["Only an amount at the start of an ingredient is scaled, so check these:", ""] + doubtful
    total = duration(starts[recipe.dish.id] + recipe.dish.work + recipe.dish.wait)
    working = duration(sum(recipe.steps[id].work for id in starts))
    return (
        ["# Recipe", "", f"Serves {number(recipe.serves * factor)}. Takes {total}, with {working} hands-on."]
        + section("Unused: these never reach the finished dish", unused)
        + section("Scaling", scaling if factor != 1 else [times] if pace != 1 else [])
        + section("Shopping list", list(shopping_list(used, factor)))
        + section("Instructions", list(instructions(recipe, starts, factor)))
    )


def run(text, *options):
    command = [os.environ["PROGRAM"], *options]
    return subprocess.run(command, input=text, text=True, capture_output=True, check=True).stdout


def check_refusal(recipe, needed, message):
    """It has to point at a step where two limits meet, and only a large recipe may be given up on."""
    blamed = recipe.steps[int(re.search(r"^stir-(\d+)", pointed_at(message))[1])]
    assert blamed.id in {step.id for step in needed}, message
    assert sum(isinstance(each, Step) and each.limit is not None for each in blamed.inputs) >= 2, message
    assert "one cook can't" in message or ("gave up" in message and len(needed) > 10), message


def pointed_at(message):
    _, line, arrow = message.splitlines()
    return line[arrow.index("^") :]


def check(seed, height, max_limited=0, pace=None):
    """Returns the kinds of thing that the recipe had."""
    rng = random.Random(seed)
    recipe = draw(rng, height, max_limited)
    guests = rng.randint(1, 12)
    options, factor = rng.choice(
        [(["--scale", "5/7"], Fraction(5, 7)), (["--serves", str(guests)], Fraction(guests, recipe.serves))]
    )
    if pace:
        if rng.random() < 0.3:
            options, factor = [], Fraction(1)
        options += ["--work", number(pace)]
        for step in recipe.steps:
            unit = 1 if step.work % 60 else 60
            step.work = math.ceil(step.work * pace / unit) * unit

    needed = [source for source in feeding(recipe.dish) if isinstance(source, Step)]
    try:
        page = run("\n".join(recipe.lines), *options)
    except subprocess.CalledProcessError as refusal:
        assert refusal.returncode == 1 and refusal.stdout == "" and max_limited > 1, (seed, refusal.stderr)
        check_refusal(recipe, needed, refusal.stderr)
        return {"a refusal": True}

    used = [source for source in feeding(recipe.dish) if isinstance(source, Row)]
    starts = read_timetable(recipe, needed, page)
    expected = expected_page(recipe, used, starts, factor, pace or 1)
    for printed, line in zip(page.splitlines(), expected):
        assert printed == line, (seed, printed, line)
    assert len(page.splitlines()) == len(expected), seed

    odd_steps = {step.id for step in recipe.steps if needs_seconds(step)}
    return {
        "an unused row": len(used) < len(recipe.rows),
        "an unused step": len(needed) < len(recipe.steps),
        "a job without food": "Once step " in page,
        "two jobs for one step": "Once steps " in page,
        "a step that takes no time": any(step.work + step.wait == 0 for step in needed),
        "a time in seconds": bool(odd_steps & set(starts)),
        "seconds in unused steps alone": bool(odd_steps) and not odd_steps & set(starts),
        "a limit": "Don't leave it past" in page,
        "a refusal": False,
        "a timer": "Set a timer" in page,
        "lines that are added up": len(list(shopping_list(used, factor))) < len(used),
    }


def check_long_amount(pairs):
    """Any number of further amounts may follow the first."""
    for written, doubled in [
        (" + 1 and 1/2 tsp (7 or 8 ml)", " plus 3 tsp (14 to 16 ml)"),
        ("/1lb 2oz", " or 2 lb 4 oz"),
        (" or 8 oz (about 240 ml)", " or 16 oz (about 480 ml)"),
    ]:
        page = run("1 cup" + written * pairs + " milk ] warm (1 min)", "--scale", "2")
        milk = "2 cups" + doubled * pairs + " milk"
        assert f"\n- {milk}\n" in page and f"] Warm {milk}. " in page


def check_long_name(count):
    """A name may have any number of commas, remarks and ignored characters."""
    name = "large, ripe," * count + " banana"
    text = f"1 {name} ] mash (1 min) ] rest (1 min)"
    page = run("\u200b".join(text), "--scale", "2")
    assert f"\n- 2 {name}s\n" in page and f"] Rest the {name}s from step 1. " in page
    page = run("2 T " + "(1 (oz)) " * count + "of butter ] melt (1 min) ] cool (1 min)")
    assert "] Cool the butter from step 1. " in page


def check_tall_action(count):
    """An action may have any number of lines, and its leaders are left out."""
    page = run("egg \\ boil\n" + "    | - well -\n" * count + "    / (wait 1 h 30 min) = lunch")
    assert f"] Boil egg{' well' * count}. Leave for 1 h 30 min, " in page


def check_crowd(count, verdict):
    """The first mixture would wait a minute too long, and only trying every order shows that."""
    marks = ["\\ serve (1 min)"] + ["|"] * (count - 2) + ["/"]
    text = "\n".join(f"egg ] fry (1 min, wait up to {count - 2} min) {mark}" for mark in marks)
    ran = subprocess.run([os.environ["PROGRAM"]], input=text, text=True, capture_output=True)
    assert (ran.returncode, ran.stdout, pointed_at(ran.stderr)) == (1, "", "serve (1 min)"), ran
    assert [words for words in ["one cook", "gave up"] if words in ran.stderr] == [verdict], ran


drawn = Counter()
for seed in range(400):
    drawn.update(check(seed, height=1 + seed % 41 if seed < 200 else 1 + seed % 8))
for seed in range(400, 520):
    drawn.update(check(seed, height=1 + seed % 41, max_limited=[1, 2, 4][seed % 3]))
for seed in range(520, 660):
    pace = Fraction(1 + seed % 7, 1 + seed % 5)
    drawn.update(check(seed, height=1 + seed % 23, max_limited=[0, 1, 2, 4][seed % 4], pace=pace))
assert all(drawn.values()), f"some kind of recipe was never drawn: {drawn}"
check(0, height=12_600)  # A fifth of the lines are blank, which leaves over 10,000 ingredients.
check(0, height=12_600, max_limited=1)
check(0, height=12_600, max_limited=1, pace=Fraction(2, 3))
check_long_amount(pairs=50_000)
check_long_name(100_000)
check_tall_action(100_000)
check_crowd(9, "one cook")
check_crowd(19, "gave up")
