# Draws random recipes, for small.py and large.py.
from dataclasses import dataclass, field
from fractions import Fraction

MEASURES = ["g", "tbsp", "cup"]


@dataclass
class Row:
    line: int
    name: str
    amounts: list  # Each is (low, high, unit). Any after the first are further amounts.


@dataclass
class Step:
    id: int
    line: int
    work: int
    wait: int
    inputs: list  # These are Rows and Steps, from the top down.
    has_food: bool
    limit: int = None


@dataclass
class Recipe:
    has_seconds: bool
    serves: int
    max_limited: int  # No step takes more inputs with limits than this.
    lines: list = field(default_factory=list)
    rows: list = field(default_factory=list)
    steps: list = field(default_factory=list)
    dish: Step = None


def number(value):
    units, part = divmod(value, 1)
    return " ".join(str(piece) for piece in [units, part] if piece)


def duration(seconds):
    parts = [(seconds // 3600, "h"), (seconds // 60 % 60, "min"), (seconds % 60, "s")]
    return " ".join(f"{count} {unit}" for count, unit in parts if count) or "0 min"


def ingredient(name, amounts, factor):
    said = []
    for low, high, unit in amounts:
        low, high = low * factor, high * factor
        count = number(low) if low == high else f"{number(low)} to {number(high)}"
        plural = "s" if high > 1 and unit in ("cup", None) else ""
        if unit is None:
            return f"{count} {name}{plural}"
        said.append(f"{count} {unit}{plural}")
    return f"{' plus '.join(said)} {name}".strip()


def draw_amount(rng, unit):
    low = Fraction(rng.randint(1, 20), rng.randint(1, 12))
    return low, low + rng.choice([0, 0, 0, Fraction(rng.randint(1, 5), 3)]), unit


def draw_row(rng, line):
    name = rng.choice(["flour", "Flour", "milk", "egg", f"food-{line}", "food-0"])
    if name == "egg":
        return Row(line, name, [draw_amount(rng, None)])
    count = rng.choice([0, 1, 1, 1, 1, 2, 3])
    return Row(line, name, [draw_amount(rng, rng.choice(MEASURES)) for _ in range(count)])


def draw_time(rng, recipe, minutes):
    odd = rng.randint(0, 59) if recipe.has_seconds and rng.random() < 0.3 else 0
    return rng.choice([0, rng.randint(1, minutes), rng.randint(1, minutes)]) * 60 + odd


def draw_margin(rng, recipe, height, has_food):
    """Adds lines, and returns a piece (top, bottom, source) for each. A blank one has no source."""
    pieces = []
    for at in range(height):
        line = len(recipe.lines) + 1
        is_blank = not (has_food and at == height // 2) and rng.random() < 0.2
        row = None if is_blank else draw_row(rng, line)
        recipe.rows += [row] if row else []
        recipe.lines.append(ingredient(row.name, row.amounts, 1) if row else "")
        pieces.append((line, line, row))
    return pieces


def draw_wait(rng, recipe, step, may_have_limit):
    """Returns the step's wait as it's written, and perhaps gives it a limit."""
    if not may_have_limit or rng.random() < 0.4:
        return duration(step.wait)
    step.limit = step.wait + draw_time(rng, recipe, 15)
    if step.limit == step.wait:
        return f"exactly {duration(step.wait)}"
    if step.wait == 0:
        return f"up to {duration(step.limit)}"
    return rng.choice([f"{step.wait}-{step.limit} s", f"{duration(step.wait)} to {duration(step.limit)}"])


def draw_brackets(rng, recipe, pieces, level):
    """Adds a column of brackets around runs of the pieces, and returns the new pieces."""
    gathered, at = [], 0
    while at < len(pieces):
        taken = pieces[at : at + rng.randint(1, 4)]
        at += len(taken)
        top, bottom = taken[0][0], taken[-1][1]
        inputs = [source for _, _, source in taken if source]
        has_food = any(isinstance(source, Row) or source.has_food for source in inputs)
        work, wait = draw_time(rng, recipe, 10), draw_time(rng, recipe, 90)
        step = Step(len(recipe.steps), top, work, wait, inputs, has_food)
        recipe.steps.append(step)
        # A bracket takes at most four steps, and they're next to each other.
        may_have_limit = step.id % 4 < recipe.max_limited
        label = f"stir-{step.id} ({work} s, wait {draw_wait(rng, recipe, step, may_have_limit)})"
        for line in range(top, bottom + 1):
            mark = "]" if top == bottom else {top: "\\", bottom: "/"}.get(line, "|")
            before = recipe.lines[line - 1].ljust(100 + 75 * level)
            recipe.lines[line - 1] = f"{before}{mark} {label if line == top else ''}"
        gathered.append((top, bottom, step))
    return gathered


def draw(rng, height, max_limited):
    """Draws a dish of this height, between two parts that don't reach it."""
    recipe = Recipe(has_seconds=rng.random() < 0.5, serves=rng.randint(1, 9), max_limited=max_limited)
    recipe.lines.append(f"Serves {recipe.serves}")
    above = draw_margin(rng, recipe, rng.randint(0, 4), has_food=False)
    pieces = draw_margin(rng, recipe, height, has_food=True)
    below = draw_margin(rng, recipe, rng.randint(0, 4), has_food=False)
    level = 0
    while level == 0 or len(pieces) > 1:
        # The other parts stay a column to the left of the dish.
        if level > 0 and rng.random() < 0.6:
            above = draw_brackets(rng, recipe, above, level - 1)
            below = draw_brackets(rng, recipe, below, level - 1)
        pieces = draw_brackets(rng, recipe, pieces, level)
        level += 1
    recipe.dish = pieces[0][2]
    return recipe


def feeding(step):
    """Yields the step, and each row and step that ends up in it."""
    yield step
    for source in step.inputs:
        yield from feeding(source) if isinstance(source, Step) else [source]
