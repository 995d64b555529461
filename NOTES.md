# Notes

## Open questions
SPEC.md is a short brief. These are the answers that the program takes.
- **How is a bracket typed?** With `\` at its top, `|` down its side and `/` at its bottom, or `]` for one row. The action and its times stand to its right.
- **Which mixture is the finished dish,** if the brackets don't all join up? The one that's furthest right. The rest is reported as unused, and is neither bought nor cooked.
- **Do times scale?** No. Twice the batter doesn't bake for twice as long.
- **What's a unit of time in an action's words?** Those that its parentheses take, less a bare `s`, `m` or `d`, and also `week`, `month` (28 days) and `year` (365 days). So `ferment for 2 weeks` needs `(wait 14 days)`.
- **Are `1 h and 30 min`, `1 hr. 30 min.` and `1h30m` one time in an action's words?** No, each counts as 1 h, and `a 20-minute rest` isn't noticed. Only the forms in README.md are.
- **Are two recipes in one file always refused?** Only by a `Serves` line that isn't at the top. If the second has none, the page has the first one's title and `Serves`, and the dish that's furthest right. The other dish is listed as unused.

## Rules that must always hold
1. Every ingredient reaches the finished dish, or I'm told that it's unused.
2. No step starts before its inputs are ready.
3. I never have two hands-on jobs at once.
4. Scaled quantities are exact fractions. Nothing is rounded. Every part of an amount is scaled by the same factor, wherever the page prints it.
5. The shopping list has exactly what the instructions use.
6. A drawing that can't be read is refused, with the place of the mistake. It's never guessed at.
7. No step is given less time than its own words state, in the forms that README.md gives.

## Other rules
- Among the orders that the search tries, the one that has the dish ready soonest wins. Each step is then put off as long as the dish can afford, so that food doesn't stand and the oven isn't heated hours early.
- If a wait ends before the next step takes the mixture, the instruction says to set a timer.
- The cook has to be free to start any step, even one that's only a wait.
- Elapsed times are hours:minutes, with seconds only if some step needs them.
- Every action needs its times. A time is one length and not a range, in whole seconds, and at most 100 years. Its parts go from larger to smaller, so `45 min 1 h` and `1 h 90 min` are refused.
- In an action's words, `between 20 and 25 min` is a range, and `1 and 1/2 h` and `1-1/2 h` are 90 min. Two times that fall, as in `1 h or 20 min`, are separate. A bare unit counts only in lower case and at a range's lower end, as in `30 s to 1 min`. A comma or a colon ends a number, so `1,5 h` asks for 5 h.
- A mixture can't be split between two brackets, and two brackets can't tie for the finished dish. Both are refused.
- Tabs and control characters are refused. Columns are counted as a terminal shows them.
- An amount that could be misread is refused, such as `1,5 l`, `1-1/2 cups`, `1 500 g`, `1 ¹⁄₂ cups`, or a dashed range before a container, as in `2-15 oz cans`. So is one that's followed straight away by an `and`, `&`, `plus` or `+` that brings neither its fraction nor a further amount.
- A unit with nothing after it, as in `4 cloves` or `200 g`, is taken for the name.
- The words in an amount may be in capitals. Only an ingredient's number may be written as `1 and 1/2`: the times in parentheses, an option or the `Serves` line may not.
- Unused ingredients and steps are listed at the top of the page, and the exit code is still 0.
- A further amount is refused where a first one would be: if it's 0, if its range doesn't rise, or if no name follows. It isn't part of the name, and `+`, `and` or `&` before it is printed as `plus`. An `of` ends the amounts. What can't be read as one starts the name, so twice `113g/4oz/1 stick butter` is `226 g or 8 oz /1 stick butter`, under "check these".
- Only the amounts before an ingredient's name are scaled. When scaling, the page lists each used ingredient that has no amount, or has a number in its name or note. Eggs aren't rounded either.
- Units are never converted. The shopping list adds up lines with the same name and unit, unless the name or the note has a number in it or the line has further amounts. Lines with one name stand together. Capitals don't matter in a name, except that `T` and `t` are different spoons.
- A counted name changes between singular and plural only if all its words are known to src/noun.stet. Otherwise it stays as written.
