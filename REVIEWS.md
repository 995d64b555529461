# Reviews

## 2027-01-07, at 31c6e3b

### What was tried
- 40,000 random recipes of 5 to 10 steps, with limits, steps without work and `--work`, against a separate exact search. Each got the quickest plan, or was rightly refused.
- 4,500 of 11 to 1,000 steps. No page broke a rule about times, and up to 150 steps, no step could be put off by itself. The search gave up on 15, all of over 25 steps.
- Long chains, batches of pancakes and crowds of limits, up to 15,000 steps. None took 2 s.
- 210,000 random or damaged texts, which found bug 2 and no other panic.
- By hand: odd amounts, times and options, the edge of 100 years, two recipes in a file, a page piped back in, a folder and a full disk.

### Bugs
**1. Different foods are added up if a comma follows their first word.**
```text
1 large, ripe banana \ mash (1 min)
2 large, cold eggs   /
```
With `--scale 2`, the shopping list should have a line for 2 bananas and one for 4 eggs, since README.md says that a total is of one food. It has the one line `- 6 large (2 ripe banana; 4 cold eggs)`, with no warning. Recipes often read this way: `2 boneless, skinless chicken breasts` and `4 boneless, skinless chicken thighs` become `- 6 boneless (2 skinless chicken breasts; 4 skinless chicken thighs)`. The instructions lose the food too: `1 large, ripe banana ] mash (5 min) ] rest (wait 5 min)` says "Rest the large from step 1."

**2. An action that's only a zero-width space makes the program panic.** Text pasted from a web page can have one.
```sh
printf '2 eggs ] \342\200\213 (1 min)\n' | tmp/main
```
By rule 6 it should be refused at its place, with exit code 1, as `2 eggs ] (1 min)` is. It prints `stopped: Requires at src/instructions.stet:150` and exits with 101. U+FEFF does the same.

**3. A zero-width space in the margin is taken for an ingredient, and can change the dish.**
```sh
printf '2 eggs ] boil (1 min)\n\342\200\213          ] wash up (5 min)\n' | tmp/main
```
It looks just like the drawing without that character, whose dish is the boiled eggs. So it should get that page, or be refused. It exits with 0 and lists the eggs as unused. The shopping list is one line that looks empty, and the only instruction is "Wash up ."

### For the owner to decide
Each of these was seen. README.md or NOTES.md allows it or leaves it open, but it could hurt a cook or a reader.
- **A time in the words can go unnoticed,** so the next step starts too soon. `bake for 1 hour and 30 minutes (wait 1 h)` is ready at 1:00. `bake 10 more minutes (1 min)`, `bake (40 min or until golden) (1 min)` and `bake (40 min.) (1 min)` each get 1 min.
- **A count and a size can pass for a range,** unless a known container comes next. Twice `2-8 oz blocks cream cheese` is `4 to 16 oz blocks cream cheese`, and twice `1-14.5 oz large can beans` is `2 to 29 oz large can beans`. Twice `9 inch pie crust` is `18 inch pie crust`. None is under "check these".
- **An amount in words can stay unscaled with no warning.** Twice `2 onions, about a pound` is `4 onions (about a pound)`. Two lines of `2 eggs with a yolk` add up to `4 eggs with a yolk`.
- **A range that repeats its unit is half scaled.** Twice `3/4 cup to 1 cup milk` is `1 1/2 cups to 1 cup milk`. It's under "check these".
- **Numbers that an ingredient may not have are taken elsewhere.** `(wait 11/2 h)` is 5 h 30 min. `1.500 l milk` is 1 1/2 l, though `1.500 ml` is refused.
- **A slip in the drawing can become an ingredient.** If the `]` is left out of `2 eggs ] boil (1 min, wait 6 min) \ serve (1 min)`, the list has `2 eggs boil (1 min, wait 6 min)`, and the plan has no time for it. `= boiled eggs`, on the line under a `]` and inside a later bracket, is bought too.
- **Commenting out an ingredient drops the part of an action on its line.** With `# optional | for 20 min` inside a bracket, the step loses those words, and isn't checked against them.
- **A second recipe with no `Serves` line can take over the page.** A cake followed by its icing, drawn further right, gets the cake's title and the icing's instructions. The cake is listed as unused.
- **`--work 1/2` refuses ordinary steps,** such as `knead for 10 min (10 min)` and `simmer for 20 min (5 min, wait 15 min)`. This is the open question in NOTES.md. The other way, `--work 4` has `boil for 6 min (1 min, wait exactly 5 min)` taken after 9 min, with no warning.
- **A plan without limits can miss the quickest at 15 steps,** where README.md said some 30. In 63,000 random recipes of 12 to 26 steps, 20 changed by 1 to 5 min when their rows were reordered. In one of 15 steps, `serve (1 min)` takes a chain of `(10 min, wait 1 h)`, `(5 min, wait 5 min)` and `(7 min, wait 10 min)`, and then rows whose minutes of work + wait are 3+10, 6+10, 15+10, 10+5, 4, 5, 15, 10+10, 2, 3 and 2. It takes 1 h 39 min, where 1 h 38 min is possible.
