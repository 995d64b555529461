# Notes

## Rules that must always hold
1. Every ingredient reaches the finished dish, or I'm told that it's unused.
2. No step starts before its inputs are ready, or after the limit of one of them, however large the recipe.
3. I never have two hands-on jobs at once.
4. Scaled quantities are exact fractions. No amount is rounded, not even a count of eggs. Every part of an amount is scaled by the same factor, wherever the page prints it.
5. The shopping list has exactly what the instructions use, so ingredients whose names differ are never added up. README.md says which comma ends a name.
6. A drawing that can't be read is refused, with the place of the mistake. It's never guessed at.
7. No step is given less time than its own words state, with or without `--work`. So only a name follows an action's times, and it never hides a time. README.md gives the forms of time that are noticed.
8. `--work` never changes an amount, a wait or a limit.
9. A recipe gets the same page with or without U+200B, U+2060 and U+FEFF.

## Other rules
Neither SPEC.md nor README.md gives these.

### The drawing
- A mixture can't be split between two brackets, and two brackets can't tie for the finished dish. Both are refused.
- If a second recipe in a file isn't noticed, the page has the first one's title and `Serves`, and the dish that's furthest right.
- Tabs and control characters are refused. Columns are counted as a terminal shows them.
- The invisible characters are Unicode's default-ignorable and format characters, and the blank braille pattern, U+2800. A refusal shows its line without the three that are ignored.

### Amounts and names
- An amount that could be misread is refused, such as `1,5 l`, `1-1/2 cups`, `1 500 g`, `1 ¹⁄₂ cups`, or a dashed range before a container, as in `2-15 oz cans`.
- A unit with nothing after it, as in `4 cloves` or `200 g`, is taken for the name.
- The words in an amount may be in capitals. Only an ingredient's number may be written as `1 and 1/2`: the times in parentheses, an option or the `Serves` line may not.
- A further amount is refused where a first one would be: if it's 0, if its range doesn't rise, or if no name follows. It isn't part of the name, and `+`, `and` or `&` before it is printed as `plus`. An `of` ends the amounts. What can't be read as one starts the name, so twice `113g/4oz/1 stick butter` is `226 g or 8 oz /1 stick butter`, under "check these".
- The word before a comma is its run of letters and hyphens, so `small/medium,` describes, and `red-hot,` and `(peeled),` don't. A comma that's kept is part of the name, even at its end, so `large, ripe banana` and `large ripe banana` aren't added up.
- A counted name changes between singular and plural only if all its words are known to src/names.stet, whatever commas stand between them. Otherwise it stays as written.

### Actions and their times
- Each time is in whole seconds, and at most 100 years. Its parts go from larger to smaller, so `45 min 1 h` and `1 h 90 min` are refused.
- `wait up to 0 min` means `wait 0-0 min`, which doesn't rise, so it's refused like `wait 6-6 min`. Write `wait exactly 0 min`.
- A lone dash at a line break is between two parts of a wait if one of the wait's numbers comes before it, and a number comes next, perhaps after `to` or `or`. One that's just after `wait`, or between a number and its unit, is only a leader. A range may break at a dash that's never a leader, which is `–` or one that touches a word.
- A unit of time in an action's words is one that its parentheses take, less a bare `s`, `m` or `d`, or else `week`, `month` (28 days) or `year` (365 days). So `ferment for 2 weeks` needs `(wait 14 days)`. `1 h and 30 min`, `1 hr. 30 min.` and `1h30m` each count as 1 h there, and `a 20-minute rest` isn't noticed.
- In an action's words, `between 20 and 25 min` is a range, and `1 and 1/2 h` and `1-1/2 h` are 90 min. Two times that fall, as in `1 h or 20 min`, are separate. A bare unit counts only in lower case and at a range's lower end, as in `30 s to 1 min`. A comma or a colon ends a number, so `1,5 h` asks for 5 h.
- A mixture's name may stand on the line below its `=`. One that states even `0 min` is refused, and so is `10 min eggs`. Like any mistake in an action, these are shown at the action's first word.

### The plan
- Among the orders that the search tries, the one that has the dish ready soonest wins. Each step is then put off as long as the dish and the limits allow, so that food doesn't stand and the oven isn't heated hours early.
- If the plan that ignores the limits happens to keep them, it's the one that's printed.
- The cook has to be free to start any step, even one that's only a wait.
- If limits clash in several places, the step that's blamed is the first, from the left, whose inputs' limits can't be kept together, though each input's own could be.
- `--work` takes work for whole minutes however it's written, so half of `180 s` is 2 min.
- A recipe has to be right as it's written, whatever `--work` would make of it. Then the first used step, from the left, whose new work is over 100 years or too short for its words is refused, before any limits are looked at. An unused step is never refused for its new work.

### The page
- What's unused is neither bought nor cooked. It's listed at the top of the page, and the exit code is still 0.
- The "check these" list also has each used ingredient with no amount. It's only printed if amounts are scaled, and not for `--work` alone.
- Lines with one name stand together on the shopping list. Capitals don't matter in a name, except that `T` and `t` are different spoons.
- Elapsed times are hours:minutes, with seconds only if some used step's work, wait or limit needs them.
- If a plain wait ends before the next step takes the mixture, the instruction says to set a timer. A step with a limit always ends with `Don't leave it past` and the time of its upper end instead, even if it's the dish.
