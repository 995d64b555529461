# Notes

## Open questions
SPEC.md is a short brief. These are the answers that the program takes.
- **How is a bracket typed?** With `\` at its top, `|` down its side and `/` at its bottom, or `]` for one row. The action and its times stand to its right.
- **Which mixture is the finished dish,** if the brackets don't all join up? The one that's furthest right. The rest is reported as unused, and is neither bought nor cooked.
- **May a mixture wait for longer than its time?** Yes. A wait is the least time before the next step, and the cook may be busy when it ends. The instructions say when each wait is over, so that the cook can set a timer.
- **Do times scale?** No. Twice the batter doesn't bake for twice as long.
- **Is equipment limited?** No. The cook is the only thing that steps compete for.

## Rules that must always hold
1. Every ingredient reaches the finished dish, or I'm told that it's unused.
2. No step starts before its inputs are ready.
3. I never have two hands-on jobs at once.
4. Scaled quantities are exact fractions. Nothing is rounded.
5. The shopping list has exactly what the instructions use.
6. A drawing that can't be read is refused, with the place of the mistake. It's never guessed at.
