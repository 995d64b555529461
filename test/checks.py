# Runs the built program on a random recipe, and checks what it prints against the rules and the model.
import math, os, random, re, subprocess
from fractions import Fraction

from page_model import expected_page, needs_seconds, read_timetable, shopping_list
from recipes import Row, Step, draw, feeding, number


def run(text, *options):
    return subprocess.run([os.environ["PROGRAM"], *options], input=text, text=True, capture_output=True)


def pointed_at(message):
    _, line, arrow = message.splitlines()
    return line[arrow.index("^") :]


def draw_options(rng, recipe, pace):
    """Returns the command's options, and what they multiply the amounts by."""
    guests = rng.randint(1, 12)
    options, factor = rng.choice(
        [(["--scale", "5/7"], Fraction(5, 7)), (["--serves", str(guests)], Fraction(guests, recipe.serves))]
    )
    if not pace:
        return options, factor
    if rng.random() < 0.3:
        options, factor = [], Fraction(1)
    return options + ["--work", number(pace)], factor


def multiply_work(recipe, pace):
    for step in recipe.steps:
        unit = 1 if step.work % 60 else 60
        step.work = math.ceil(step.work * pace / unit) * unit


def check_refusal(recipe, needed, ran):
    """It has to point at a step where two limits meet, and only a large recipe may be given up on."""
    message = ran.stderr
    assert ran.returncode == 1 and ran.stdout == "" and recipe.max_limited > 1, message
    blamed = recipe.steps[int(re.search(r"^stir-(\d+)", pointed_at(message))[1])]
    assert blamed.id in {step.id for step in needed}, message
    assert sum(isinstance(each, Step) and each.limit is not None for each in blamed.inputs) >= 2, message
    assert "one cook can't" in message or ("gave up" in message and len(needed) > 10), message


def check_page(recipe, needed, used, page, factor, pace):
    starts = read_timetable(recipe, needed, page)
    expected = expected_page(recipe, used, starts, factor, pace)
    for printed, line in zip(page.splitlines(), expected):
        assert printed == line, (printed, line)
    assert len(page.splitlines()) == len(expected)


def kinds_on_page(recipe, needed, used, page, factor):
    odd_steps = {step.id for step in recipe.steps if needs_seconds(step)}
    needed_steps = {step.id for step in needed}
    return {
        "an unused row": len(used) < len(recipe.rows),
        "an unused step": len(needed) < len(recipe.steps),
        "a job without food": "Once step " in page,
        "two jobs for one step": "Once steps " in page,
        "a step that takes no time": any(step.work + step.wait == 0 for step in needed),
        "a time in seconds": bool(odd_steps & needed_steps),
        "seconds in unused steps alone": bool(odd_steps) and not odd_steps & needed_steps,
        "a limit": "Don't leave it past" in page,
        "a timer": "Set a timer" in page,
        "lines that are added up": len(list(shopping_list(used, factor))) < len(used),
        "a refusal": False,
    }


def check(seed, height, max_limited=0, pace=None):
    """Returns the kinds of thing that the recipe had."""
    rng = random.Random(seed)
    recipe = draw(rng, height, max_limited)
    options, factor = draw_options(rng, recipe, pace)
    ran = run("\n".join(recipe.lines), *options)

    multiply_work(recipe, pace or 1)
    needed = [source for source in feeding(recipe.dish) if isinstance(source, Step)]
    used = [source for source in feeding(recipe.dish) if isinstance(source, Row)]
    try:
        if ran.returncode != 0:
            check_refusal(recipe, needed, ran)
            return {"a refusal": True}
        check_page(recipe, needed, used, ran.stdout, factor, pace or 1)
    except AssertionError as failure:
        raise AssertionError(f"seed {seed}, height {height}") from failure
    return kinds_on_page(recipe, needed, used, ran.stdout, factor)
