# Reviews

## 2027-01-07, at 31c6e3b

### What was tried
- 40,000 random recipes of 5 to 10 steps, with limits, steps without work and `--work`, against a separate exact search. Each got the quickest plan, or was rightly refused.
- 4,500 of 11 to 1,000 steps. No page broke a rule about times, and up to 150 steps, no step could be put off by itself. The search gave up on 15, all of over 25 steps.
- Long chains, batches of pancakes and crowds of limits, up to 15,000 steps. None took 2 s.
- 210,000 random or damaged texts, which found bug 2 and no other panic.
- By hand: odd amounts, times and options, the edge of 100 years, two recipes in a file, a page piped back in, a folder and a full disk.

### Bugs
**1. Different foods are added up if a comma follows their first word.**
```text
1 large, ripe banana \ mash (1 min)
2 large, cold eggs   /
```
With `--scale 2`, the shopping list should have a line for 2 bananas and one for 4 eggs, since README.md says that a total is of one food. It has the one line `- 6 large (2 ripe banana; 4 cold eggs)`, with no warning. Recipes often read this way: `2 boneless, skinless chicken breasts` and `4 boneless, skinless chicken thighs` become `- 6 boneless (2 skinless chicken breasts; 4 skinless chicken thighs)`. The instructions lose the food too: `1 large, ripe banana ] mash (5 min) ] rest (wait 5 min)` says "Rest the large from step 1."

**2. An action that's only a zero-width space makes the program panic.** Text pasted from a web page can have one.
```sh
printf '2 eggs ] \342\200\213 (1 min)\n' | tmp/main
```
By rule 6 it should be refused at its place, with exit code 1, as `2 eggs ] (1 min)` is. It prints `stopped: Requires at src/instructions.stet:150` and exits with 101. U+FEFF does the same.

**3. A zero-width space in the margin is taken for an ingredient, and can change the dish.**
```sh
printf '2 eggs ] boil (1 min)\n\342\200\213          ] wash up (5 min)\n' | tmp/main
```
It looks just like the drawing without that character, whose dish is the boiled eggs. So it should get that page, or be refused. It exits with 0 and lists the eggs as unused. The shopping list is one line that looks empty, and the only instruction is "Wash up ."

### For the owner to decide
Each of these was seen. README.md or NOTES.md allows it or leaves it open, but it could hurt a cook or a reader.
- **A time in the words can go unnoticed,** so the next step starts too soon. `bake for 1 hour and 30 minutes (wait 1 h)` is ready at 1:00. `bake 10 more minutes (1 min)`, `bake (40 min or until golden) (1 min)` and `bake (40 min.) (1 min)` each get 1 min.
- **A count and a size can pass for a range,** unless a known container comes next. Twice `2-8 oz blocks cream cheese` is `4 to 16 oz blocks cream cheese`, and twice `1-14.5 oz large can beans` is `2 to 29 oz large can beans`. Twice `9 inch pie crust` is `18 inch pie crust`. None is under "check these".
- **An amount in words can stay unscaled with no warning.** Twice `2 onions, about a pound` is `4 onions (about a pound)`. Two lines of `2 eggs with a yolk` add up to `4 eggs with a yolk`.
- **A range that repeats its unit is half scaled.** Twice `3/4 cup to 1 cup milk` is `1 1/2 cups to 1 cup milk`. It's under "check these".
- **Numbers that an ingredient may not have are taken elsewhere.** `(wait 11/2 h)` is 5 h 30 min. `1.500 l milk` is 1 1/2 l, though `1.500 ml` is refused.
- **A slip in the drawing can become an ingredient.** If the `]` is left out of `2 eggs ] boil (1 min, wait 6 min) \ serve (1 min)`, the list has `2 eggs boil (1 min, wait 6 min)`, and the plan has no time for it. `= boiled eggs`, on the line under a `]` and inside a later bracket, is bought too.
- **Commenting out an ingredient drops the part of an action on its line.** With `# optional | for 20 min` inside a bracket, the step loses those words, and isn't checked against them.
- **A second recipe with no `Serves` line can take over the page.** A cake followed by its icing, drawn further right, gets the cake's title and the icing's instructions. The cake is listed as unused.
- **`--work 1/2` refuses ordinary steps,** such as `knead for 10 min (10 min)` and `simmer for 20 min (5 min, wait 15 min)`. This is the open question in NOTES.md. The other way, `--work 4` has `boil for 6 min (1 min, wait exactly 5 min)` taken after 9 min, with no warning.
- **A plan without limits can miss the quickest at 15 steps,** where README.md said some 30. In 63,000 random recipes of 12 to 26 steps, 20 changed by 1 to 5 min when their rows were reordered. In one of 15 steps, `serve (1 min)` takes a chain of `(10 min, wait 1 h)`, `(5 min, wait 5 min)` and `(7 min, wait 10 min)`, and then rows whose minutes of work + wait are 3+10, 6+10, 15+10, 10+5, 4, 5, 15, 10+10, 2, 3 and 2. It takes 1 h 39 min, where 1 h 38 min is possible.

## 2027-01-07, at ebc52c9
The code is the same as in the review above, so its three bugs are still open. This one looked mostly at how a drawing is read, and at the words of the instructions.

### What was tried
- 40,000 random drawings against a separate reader, with overlapping brackets, actions on several lines, box characters, leaders, comments, wide characters and CR LF. Each step took the right inputs, or the drawing was rightly refused.
- 20,000 recipes of 10 steps, each again with an eleventh that takes no time, so that the search for large recipes was compared with the exact one. They always agreed. Those and 10,000 of 11 to 40 steps had times from 1 s to a year, and no page broke a rule about times.
- 4,000 dinners of 11 to 20 steps with a limit on nearly every step, and 630 such dinners with their rows in five orders. None that got a page in one order was said to clash in another.
- Both examples cut short at every character, lines of 200,000 words or digits, links, UTF-16, Latin-1, and closed input and output. Nothing panicked.
- By hand: some 280 ingredients, actions, layouts and options.

### Bugs
**4. Words that follow a mixture's name are lost, and so is their time.**
```text
200 g flour \ mix (2 min) = batter
2 eggs      / then chill for 30 min
```
By rules 6 and 7 it should be refused, as it is without `= batter`: "only a name for the mixture can follow the times". It exits with 0 and says `Ready at 0:02`, and the chilling is nowhere on the page. If a later bracket, `fry (5 min)`, takes the mixture, the page says `[0:02] Fry the batter then chill for 30 min from step 1.` So the chilling comes after the frying, and gets no time.

**5. A later step calls a food by a leftover piece of its amount.** The first two ingredients here are README.md's own examples.
```text
2 cans (400 g) tomatoes ] drain (1 min) ] simmer (wait 5 min)
```
Step 2 should say "Simmer the tomatoes from step 1", as there are 800 g of them. It says `Simmer the (400 g) tomatoes from step 1.` In the same way, `1 cup or 2 sticks butter ] melt (1 min) ] cool (wait 5 min)` says `Cool the or 2 sticks butter from step 1.` With `1 stick (1/2 cup) butter` it's "the (1/2 cup) butter" at any scale, and with `2 T butter` it's "the T butter".

**6. A second recipe isn't refused if its `Serves` line has more than a number.**
```text
# Cake
Serves 8
200 g flour ] bake (1 min)

# Soup
Serves 2-3
1 l stock ] heat (1 min) ] serve (1 min)
```
It should be refused at line 6. NOTES.md says that a second recipe is refused by its `Serves` line, and that same line is refused at the top of a file. With `--serves 4` it exits with 0, and prints the soup under `# Cake` and `Serves 4`. The stock is halved to `1/2 l`, where four people need more than the 1 l. The only sign is that the cake and `Serves 2-3` are listed as unused. `Serves 2 people` and `Serves 2.` get past too.

### For the owner to decide
Each of these was seen, and README.md or NOTES.md allows it or leaves it open.
- **A range loses its dash if the line breaks there,** since that's taken for a leader. `cut into 1 -` above `2 cm dice (5 min)` is printed as "into 1 2 cm dice". NOTES.md says that a wait's range can't break there, but one that starts at 0 isn't always refused. `(1 min, wait 0 min -` above `30 s)` becomes a plain wait of 30 s, so "at most" turns into "at least".
- **A slash between two numbers is always a fraction.** `bake for 20/25 min (1 min)` is accepted, and the next step starts at 0:01. `Serves 4/6` with `--serves 4` multiplies the amounts by 6. `bake for 1/2 an hour (1 min)` is accepted too.
- **Words under a `]` go to an earlier bracket on their line,** however far to the right they stand. Here step 2 is "Bake the loaf from step 1", though the loaf is what it makes:
  ```text
  200 g flour \ mix (1 min) ] bake (1 min, wait 30 min)
  1 egg       /               = loaf
  ```
- **Some right actions are refused, with a message that doesn't fit.** `pipe with a star tip (1M) (4 min)` is said to have two sets of times. `bake for 40—45 min (wait 40-45 min)`, with an em dash, is said to have too little time.
- **`1/2 a lemon` keeps its `a`.** Four times that is `2 a lemon`, and it isn't under "check these".
- **With many limits, the order of the rows can decide the answer.** The search gave up on 30 of the 4,000 dinners, from 17 steps up, and at least 6 of those have a plan. Below, each row is a chain of steps, given as minutes of work + wait, and one step of 1 min takes all the rows.
  - It gives up on `2+0-1 > 5+10-70`, `2+20-20 > 5+2-62`, `10+20-80`, `10+2-7 > 5+5-7 > 8+20-80`, `10+5-15 > 3+5-65`, `3+30-90`, `8+0-60`, `10+5-65`, `8+5-65`, `8+2-62` and `5+30-90`, where `20-20` is `exactly 20`. In the order 7, 5, 2, 4, 9, 10, 1, 11, 8, 3, 6, they take 1 h 43 min.
  - One dinner of 19 steps takes 1 h 30 min in one order, and 1 h 51 min in another.
