#!/usr/bin/env python3
# Runs the built program on huge recipes, and on limits that take its search the longest.
from fractions import Fraction

from checks import check, pointed_at, run


def page_for(text, *options):
    ran = run(text, *options)
    assert ran.returncode == 0, ran.stderr
    return ran.stdout


def check_long_amount(pairs):
    """Any number of further amounts may follow the first."""
    for written, doubled in [
        (" + 1 and 1/2 tsp (7 or 8 ml)", " plus 3 tsp (14 to 16 ml)"),
        ("/1lb 2oz", " or 2 lb 4 oz"),
        (" or 8 oz (about 240 ml)", " or 16 oz (about 480 ml)"),
    ]:
        page = page_for("1 cup" + written * pairs + " milk ] warm (1 min)", "--scale", "2")
        milk = "2 cups" + doubled * pairs + " milk"
        assert f"\n- {milk}\n" in page and f"] Warm {milk}. " in page


def check_long_name(count):
    """A name may have any number of commas, remarks and ignored characters."""
    name = "large, ripe," * count + " banana"
    text = f"1 {name} ] mash (1 min) ] rest (1 min)"
    page = page_for("\u200b".join(text), "--scale", "2")
    assert f"\n- 2 {name}s\n" in page and f"] Rest the {name}s from step 1. " in page
    page = page_for("2 T " + "(1 (oz)) " * count + "of butter ] melt (1 min) ] cool (1 min)")
    assert "] Cool the butter from step 1. " in page


def check_tall_action(count):
    """An action may have any number of lines, and its leaders are left out."""
    page = page_for("egg \\ boil\n" + "    | - well -\n" * count + "    / (wait 1 h 30 min) = lunch")
    assert f"] Boil egg{' well' * count}. Leave for 1 h 30 min, " in page


def check_crowd(count, verdict):
    """The first mixture would wait a minute too long, and only trying every order shows that."""
    marks = ["\\ serve (1 min)"] + ["|"] * (count - 2) + ["/"]
    text = "\n".join(f"egg ] fry (1 min, wait up to {count - 2} min) {mark}" for mark in marks)
    ran = run(text)
    assert (ran.returncode, ran.stdout, pointed_at(ran.stderr)) == (1, "", "serve (1 min)"), ran
    assert [words for words in ["one cook", "gave up"] if words in ran.stderr] == [verdict], ran


check(0, height=12_600)  # A fifth of the lines are blank, which leaves over 10,000 ingredients.
check(0, height=12_600, max_limited=1)
check(0, height=12_600, max_limited=1, pace=Fraction(2, 3))
check_long_amount(pairs=50_000)
check_long_name(100_000)
check_tall_action(100_000)
check_crowd(9, "one cook")
check_crowd(19, "gave up")
