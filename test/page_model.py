# Works out the page that a recipe from recipes.py has to get.
#
# Only the order of the steps and their starts are read from the page. They're checked against the
# rules, and all the rest of the page is worked out here.
import re

from recipes import Row, Step, duration, ingredient, number

START = re.compile(r"\d+\. \[(\d+):(\d\d)(?::(\d\d))?\] .*?[Ss]tir-(\d+)")


def read_timetable(recipe, needed, page):
    """Returns each step's start by its id, in the page's order, if one cook can keep to them."""
    starts, hands_free = {}, 0
    for hours, minutes, seconds, name in START.findall(page):
        step = recipe.steps[int(name)]
        start = int(hours) * 3600 + int(minutes) * 60 + int(seconds or 0)
        assert step.id not in starts and start >= hands_free, step.id
        for source in step.inputs:
            if isinstance(source, Step):
                waited = start - starts[source.id] - source.work
                assert waited >= source.wait and (source.limit is None or waited <= source.limit), step.id
        starts[step.id], hands_free = start, start + step.work
    assert set(starts) == {step.id for step in needed} and min(starts.values()) == 0
    return starts


def shopping_list(used, factor):
    by_name = {}
    for row in used:
        can_add = len(row.amounts) == 1 and not row.name.startswith("food-")
        key = row.amounts[0][2] if can_add else row.line
        by_name.setdefault(row.name.lower(), {}).setdefault(key, []).append(row)
    for rows in (rows for by_unit in by_name.values() for rows in by_unit.values()):
        amounts = rows[0].amounts
        if len(rows) > 1:
            lows, highs, units = zip(*(row.amounts[0] for row in rows))
            amounts = [(sum(lows), sum(highs), units[0])]
        yield f"- {ingredient(rows[0].name, amounts, factor)}"


def listed(things):
    return " and ".join([", ".join(things[:-1]), things[-1]]) if things[1:] else "".join(things)


def needs_seconds(step):
    return any(time % 60 for time in [step.work, step.wait, step.limit or 0])


def instructions(recipe, starts, factor):
    steps = [recipe.steps[id] for id in starts]
    shows_seconds = any(needs_seconds(step) for step in steps)
    takers = {each.id: step for step in steps for each in step.inputs if isinstance(each, Step)}

    def clock(time):
        return f"{time // 3600}:{time // 60 % 60:02}" + (f":{time % 60:02}" if shows_seconds else "")

    numbers, names, ready = {}, {}, 0
    for step in steps:
        start, foods, jobs = starts[step.id], [], []
        for source in step.inputs:
            if isinstance(source, Row):
                said = ingredient(source.name, source.amounts, factor)
                name = "mixture" if source.name.startswith("food-") else said.split()[-1]  # It has a numeral.
                foods.append((name, said))
            elif source.has_food:
                name = names[source.id]
                foods.append((name, f"the {name} from step {numbers[source.id]}"))
            else:
                jobs.append(numbers[source.id])
        numbers[step.id] = len(numbers) + 1
        names[step.id] = foods[0][0] if len(foods) == 1 else "mixture"

        verb = "Meanwhile, stir" if start < ready else "Stir"
        if jobs:
            which = listed([str(job) for job in sorted(jobs)])
            verb = f"Once steps {which} are ready, stir" if jobs[1:] else f"Once step {which} is ready, stir"
        ready = start + step.work + step.wait
        line = f"{numbers[step.id]}. [{clock(start)}] {verb}-{step.id} {listed([said for _, said in foods])}"
        line = line.rstrip() + "."
        if step.work:
            line += f" Work for {duration(step.work)}" + (", then leave" if step.wait else ".")
        if step.wait:
            line += f"{'' if step.work else ' Leave'} for {duration(step.wait)}, until {clock(ready)}."
            if step.limit is None and step.id in takers and (taken := starts[takers[step.id].id]) > ready:
                line += f" Set a timer, as the step that takes it isn't until {clock(taken)}."
        if step.limit is not None:
            line += f" Don't leave it past {clock(start + step.work + step.limit)}."
        yield line
    yield from ["", f"Ready at {clock(ready)}."]


def expected_page(recipe, used, starts, factor, pace):
    def row_line(row):
        return f"- {ingredient(row.name, row.amounts, factor)}, on line {row.line}"

    def section(title, lines):
        return ["", f"## {title}", ""] + lines if lines else []

    used_lines = {row.line for row in used}
    unused = [row_line(row) for row in recipe.rows if row.line not in used_lines]
    unused += [f'- the step "stir-{s.id}", on line {s.line}' for s in recipe.steps if s.id not in starts]
    times = "Times" if pace == 1 else f"Work is multiplied by {number(pace)}, and rounded up. Waits"
    times += ", and numbers in the actions, are as written."
    scaling = [f"Amounts are multiplied by {number(factor)}. {times}"]
    if doubtful := [row_line(row) for row in used if not row.amounts or row.name.startswith("food-")]:
        scaling += ["Only an amount at the start of an ingredient is scaled, so check these:", ""] + doubtful
    total = duration(starts[recipe.dish.id] + recipe.dish.work + recipe.dish.wait)
    working = duration(sum(recipe.steps[id].work for id in starts))
    return (
        ["# Recipe", "", f"Serves {number(recipe.serves * factor)}. Takes {total}, with {working} hands-on."]
        + section("Unused: these never reach the finished dish", unused)
        + section("Scaling", scaling if factor != 1 else [times] if pace != 1 else [])
        + section("Shopping list", list(shopping_list(used, factor)))
        + section("Instructions", list(instructions(recipe, starts, factor)))
    )
