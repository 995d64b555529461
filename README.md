# brackets

Reads a recipe that's drawn as brackets, and writes a shopping list and numbered instructions that one cook can follow. It scales the amounts, and fits other work into the waits.

`stet build` builds it as tmp/main:

    tmp/main examples/spaghetti.txt
    tmp/main examples/banana-bread.txt --serves 12
    tmp/main --scale 2/3 < examples/spaghetti.txt
    tmp/main examples/spaghetti.txt --scale 3 --work 1.5

It exits with 1 for a mistake in the recipe or limits that it finds no plan for, 2 for a wrong option or a file that can't be read, and 3 if output was lost.

## An example
```text
# Egg on toast
Serves 1

1 egg            ] boil (1 min, wait 6 min) ] peel (1 min)  \
1 slice bread    ] toast (1 min, wait 2 min) \ spread       | serve (1 min)
1/2 tbsp butter                              / (1 min)      /
1 sprig parsley
```
With `--serves 3`, that becomes:
```text
# Egg on toast

Serves 3. Takes 9 min, with 5 min hands-on.

## Unused: these never reach the finished dish

- 3 sprigs parsley, on line 7

## Scaling

Amounts are multiplied by 3. Times, and numbers in the actions, are as written.

## Shopping list

- 3 eggs
- 3 slices bread
- 1 1/2 tbsp butter

## Instructions

1. [0:00] Boil 3 eggs. Work for 1 min, then leave for 6 min, until 0:07.
2. [0:03] Meanwhile, toast 3 slices bread. Work for 1 min, then leave for 2 min, until 0:06.
3. [0:06] Spread the bread from step 2 and 1 1/2 tbsp butter. Work for 1 min.
4. [0:07] Peel the eggs from step 1. Work for 1 min.
5. [0:08] Serve the eggs from step 4 and the mixture from step 3. Work for 1 min.

Ready at 0:09.
```

## Drawing a recipe
- **The top** may have a `# Title` and a line such as `Serves 4`. A file holds one recipe, so a row that begins with `Serves`, whatever its capitals and whatever follows, is refused anywhere else, or beside a bracket. A second recipe that has no such line, or says `Makes 12`, isn't noticed. Later lines that start with `# ` are comments.
- **Ingredients** go down the left, one to a line, as in `1 1/2 cups flour, sifted`. An amount can be `2`, `0.75`, `3/4`, `1½`, `1 and 1/2` or `1 & 1/2`, or a range such as `2-3`, `2 to 3` or `2 or 3`, or be left out.
- **A comma ends the name,** and the rest is a note, unless the word just before it is a describing word. That's one that ends in `less`, or in `ed` but not `eed`, or one of small, medium, large, extra-large, big, ripe, firm, soft, fresh, raw, cold, warm, hot, lean, thick, thin, whole, bone-in and skin-on, whatever its capitals. The name keeps such a comma, so twice `1 large, ripe banana, mashed` is `2 large, ripe bananas (mashed)`. No other word is known to describe: `1 juicy, ripe pear` and `1 juicy, ripe plum` are both named `juicy`, and are added up, so leave that comma out.
- **Further amounts** may follow an amount in a measure, which is mg, g, kg, ml, l, tsp, tbsp, fl oz, oz, lb, cup, pint, quart or gallon. Each is in a measure too, and may be a range. It comes directly (`1 lb 4 oz apples`), after `plus`, `+`, `and` or `&` (`1 cup plus 2 tbsp sugar`), after `or` or a `/` with no spaces around it (`200g/7oz flour`, which is printed with `or`), or alone in parentheses, where it may begin with `about` (`1 cup (about 240 ml) milk`). All are scaled, but nothing is converted or carried, so twice `1 lb 12 oz` is `2 lb 24 oz`. Such an ingredient keeps its own line on the shopping list.
- **Any other `and`, `&`, `plus` or `+`** straight after an amount is refused, as in `1 and a half cups oats`.
- **Two forms of number** are refused in any amount, as they're easily misread. One is a fraction whose top has two or more digits and is larger than its bottom, as in `11/2 cups`, which is how 1½ often pastes. The other is a number of 1 or more with exactly three digits after its point, in mg, g or ml, as in `1.000 g`. Others are taken literally: `4-6 oz fillets` is a range, and `1 pound cake` is a pound of cake.
- **Any other number isn't scaled.** It stays as written, and when scaling, the page lists its ingredient under "check these". Twice `2 cans (400 g) tomatoes` is `4 cans (400 g) tomatoes`, and twice `1 cup or 2 sticks butter` is `2 cups or 2 sticks butter`. English words from `one` to `hundred` count as such numbers, and so does `a` or `an` straight after `plus`, `+`, `and` or `&`, as in `2 eggs plus a yolk`. No other `a` is noticed, nor is `half`, so twice `2 eggs with a yolk` keeps one yolk, with no warning.
- **A bracket** is `\` at the top, `|` down the side and `/` at the bottom, all in one column, with spaces around them. `]` is a bracket for one line. You can also draw with `┐ │ ├ ┘`, and lead up to a bracket with `-` or `─`, after a space.
- **It gathers** the ingredients on its lines, and each earlier mixture whose action is written on one of them. So `] peel (1 min)` after an action carries on with that whole mixture.
- **Its action** goes to its right, on any of its lines, and ends with its times: `(2 min)` of work, `(wait 1 h 30 min)`, or `(30 s, wait 5 min)` for work and then a wait. Times in any earlier parentheses are refused, so give a second action its own bracket, and write a mere remark as `(about 5 min)`. Write `_` as a word by itself to say where the inputs go in the sentence, as in `pour _ into a tin`. A second one, or one with no food to stand for, becomes "it". An action that names its own food needs a `_` to read well: write `add salt to _`, since `add salt` comes out as "Add salt 2 eggs".
- **A name for the mixture** may follow the times, as in `(2 min) = batter`, and nothing else may. It stands on one line, so any words on the bracket's lines below it are refused. So is a name that states a time, in the forms that are noticed in an action's words, as in `= batter, then chill for 30 min`. Other words on its line are part of the name, so `= batter, then chill overnight` isn't refused, and gets no time.
- **A wait may have a limit,** so that nothing overcooks. Write a rising range, joined by a dash, `to` or `or`, as in `(1 min, wait 45 s to 1 min)` or `(wait 6-8 min)`. The first time may leave out its unit if the second has only one. `wait exactly 6 min` has both ends the same, `wait exactly 0 min` means "use it at once", and `wait up to 2 min` is `wait 0-2 min`. A plain wait has no limit, and work is always one length.
- **A wait can't break at a lone dash,** since a dash that stands by itself at either end of a line is a leader. So `wait 0 min -` above `30 s` is refused, and so is `wait 0 min` above `- 30 s`. That goes for one `-` or `─` between any two parts of a wait. A longer leader, or a dash anywhere else in the action, is still left out, so `cut into 1 -` above `2 cm dice` loses its dash.
- **A time in an action's words** can't be longer than its work and wait together, where a wait with a limit counts as its lower end, so `simmer for 20 min (1 min)` is refused. Write `simmer for 20 min (1 min, wait 20 min)`. Such a time is a number and then a unit of time as a whole word, with or without a space. `1 h 30 min` is one time, a range counts as its lower end, and separate times aren't added. A bare `s`, `m` or `d` isn't noticed, since `1M` is a piping tip. Nor is a time without numerals, such as `overnight`, or a remark in parentheses, such as `(up to 2 h)`.
- **A later step calls a mixture** by the name that you gave it, as it's written, or else by its one food, or else "the mixture". From a food's name it leaves out every part in parentheses, then a first word `T`, `t`, `Tbs` or `c`, with or without a full stop, and then a first word `of`. So `2 cans (400 g) tomatoes` becomes "the tomatoes", and `2 T of butter` "the butter". If that leaves nothing, or a numeral, as `1 cup or 2 sticks butter` does, it says "the mixture". Other spellings, other units and numbers in words stay, as in "the knob of butter". The shopping list and the step that first takes the food have all of it.
- **A bracket that gathers nothing** is a job such as heating the oven. The bracket that gathers it waits for it.
- **The finished dish** is the rightmost bracket with food in it. Whatever doesn't reach it is listed as unused.
- **Invisible characters** often come with pasted text. U+200B, U+2060 and U+FEFF are ignored wherever they stand. An ingredient's name, an action or a mixture's name that's made only of others, such as U+200D or U+00AD, is refused. Anywhere else those others are kept, and count as part of their word, so a name with a soft hyphen in it isn't added up with one that has none.

## Waits with limits
```text
1 egg       ] boil (1 min, wait exactly 6 min) ] chill (1 min, wait 5 min) \ serve (1 min)
200 g pork  ] fry (10 min)                                                 /
```
The pork would hold up the egg, so it's fried afterward:
```text
1. [0:00] Boil 1 egg. Work for 1 min, then leave for 6 min, until 0:07. Don't leave it past 0:07.
2. [0:07] Chill the egg from step 1. Work for 1 min, then leave for 5 min, until 0:13. Set a timer, as the step that takes it isn't until 0:18.
3. [0:08] Meanwhile, fry 200 g pork. Work for 10 min.
4. [0:18] Serve the egg from step 2 and the pork from step 3. Work for 1 min.
```
- **The step that takes the mixture** starts between the wait's two ends, counted from the end of the work. That holds for a job without food too. The dish is ready at its wait's lower end. Limits aren't scaled, and those on unused steps are ignored.
- **Limits come before speed,** so the cook may stand idle and the dish may be later.
- **Limits can clash,** if two mixtures for one step need the cook at the same moment. The recipe is then refused with "one cook can't keep the limits", at the step where they meet.

No page breaks a limit, however large the recipe. What else is promised depends on its size:
- **With up to 10 used steps,** the plan is the quickest that keeps the limits, and the recipe is refused only if there's none.
- **At any size,** a recipe gets its page if no step takes two or more inputs that have limits. Work is fitted into its waits, but the plan may not be the very quickest.
- **Any other recipe** may be refused because the search `gave up`, which doesn't mean that there's no plan. That's rare unless many limits are tied to one step. A dinner of 20 steps with several limits usually gets its page in under half a second.

## A slower or a quicker cook
`--work N` multiplies each step's work by N, which is above 0 and is written as for `--scale`. Give it alone, or with `--scale` or `--serves`, which change no time themselves. With `--work 1/2`,
```text
2 apples ] slice (5 min) ] chill (wait 10 min) ] dress (45 s)
```
has these instructions, and the page's Scaling section says what was done:
```text
1. [0:00:00] Slice 2 apples. Work for 3 min.
2. [0:03:00] Chill the apples from step 1. Leave for 10 min, until 0:13:00.
3. [0:13:00] Dress the apples from step 2. Work for 23 s.
```
- **Work is rounded up,** to whole minutes if it was whole minutes, and otherwise to whole seconds. No work stays no work.
- **Waits and their limits stay as written.** The plan is made from the new times, so limits that a quicker cook can keep may clash for a slower one.
- **A used step is refused** if its work would be over 100 years, or if it would have less time than its words state. So `knead for 10 min (10 min)` can't be halved. If that time is only a guide, write `knead (about 10 min) (10 min)`.

## Limits of the plan
- **Equipment is unlimited.** The cook is the only thing that steps compete for, so two of them may want the oven at once.
- **A plain wait may end while the cook is busy.** It's the least time before the next step. The instructions say when each wait is over, so that the cook can set a timer.

## What's proved, and what's tested
These are proved, for any recipe once it has been read:
- **Ingredients.** Each one either flows into the finished dish or is on the plan's unused list, and never both.
- **The plan** has each step of the dish once, after the steps that feed it, and no others. No step starts before its inputs' work and waits are over, and no two hands-on jobs overlap. None of this relies on a check at run time.
- **Limits.** No step of a plan starts after the limit of one of its inputs. This is checked on every call: the check is proved right, and a plan that failed it would stop the program with no page. Planning only ever refuses a recipe at a used step that takes two or more inputs with limits. If no used step has a limit, planning for limits changes nothing.
- **Scaling** multiplies each ingredient's amount, each of its further amounts and the `Serves` count by exactly the same factor, at both ends of a range, and changes no step. The factor is the number given to `--scale`, or the one that brings `Serves` to exactly the number given to `--serves`, or else 1.
- **`--work N`** changes only work, and never an amount, a wait or a limit. Each used step's work is multiplied by N and rounded up, to whole minutes if it was whole minutes, and otherwise to whole seconds. `--work 1` changes nothing. It only refuses a used step, and only if the new work is over 100 years or fails the check against the times in its words. That check is made on every call, and is itself only tested.
- **The shopping list** counts each ingredient that it's given toward just one line, and has no other lines. A line is either one ingredient unchanged, with all its further amounts, or the exact total of ingredients whose names match and that have one amount each, in one unit. Nothing is added up if a number was found in its name or note.
- **Times.** Each instruction begins with its step's start. It gives the step's work, its wait and when that ends, and then the time of its limit, or for a plain wait, when the mixture is taken if that's later. `Takes` and `Ready at` are the time from the first start until the dish is ready, and `hands-on` is all the work in the dish's steps. Each time reads back exactly, so a page without seconds has rounded none of the plan's times.
- **Fractions** are added, multiplied and divided exactly at any size, and each is written as a number that has exactly its value.

The proofs stop at these places:
- They cover runs that finish. That the program never stops without a page is only tested. Indexes and sums of times are checked at run time.
- They start from the recipe as it was read. It's proved that its steps flow rightward and that no step takes the dish, but not that it's what was drawn. The times that they speak of are those in an action's last parentheses, with the work as `--work` leaves it.
- On the page, they cover the times, the `Serves` count and how a fraction is written. They don't cover the rest of the wording, the Unused and Scaling sections, or how the parts are put together.

These are only tested:
- Reading the drawing, its numbers, its times and the options, and refusing what can't be read, such as a later `Serves` line or a wait that breaks at a dash.
- Where a name ends, and which names match. That's tested on each describing word, and on random foods with and without commas.
- Finding the numbers in a name or a note, that the shopping list adds up all that it can, and the notes on a total.
- Putting the page together: that it's made with the options' factors, that the list is given the used ingredients, that the unused ones are printed, that each instruction names its inputs, and all the wording. A script checks the rules on the printed page and compares every line with a model, for random recipes of up to 10,000 ingredients. Those have limits, unused steps, jobs without food, times in seconds and ingredients that share a name, and are run with and without `--work`.
- What a later step calls a food. That's tested on random rows with spoons, other amounts and parentheses.
- That every part of an amount is read, and printed scaled in each place. That's tested on random amounts in all the forms above.
- That no step is given less time than its words state. That's checked for each action as it's read, and again if `--work` changes it. The check is tested on random wordings, and only notices the forms under "Drawing a recipe".
- That only a name follows an action's times, and that it states no time. That's checked for each action as it's read, and the check is tested on random line breaks and wordings.
- That the three ignored characters change no page, wherever they stand, and that what's made only of other invisible ones is refused.
- That fractions are in lowest terms.
- That a plan without limits is quick. It's compared with every possible order for random recipes of up to seven steps. The search has a fixed budget, so a recipe of more than 10 steps may not get the very quickest plan. One of 15 steps is known to miss it by a minute.
- That the search with limits finds a plan, and is right when it says that they clash. For random recipes of up to six steps, it's compared with every timetable in whole minutes: none is quicker, none puts a step off without bringing another forward, and a refusal is at a step that can't be reached though each of its inputs can. For larger ones, it's tested that there's a page if no step takes two inputs with limits, and that no step could be put off by itself.
