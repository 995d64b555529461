# brackets

This command turns a recipe that's drawn as brackets into one that a cook can read from top to bottom. You write the ingredients down the left, and draw brackets to their right, each with an action and its times. It prints a shopping list, and numbered instructions with elapsed times, in an order that one cook can follow. It can scale the amounts, and it fits other work into the waits.

## A first recipe
This is examples/egg-on-toast.txt:
```text
# Egg on toast
Serves 1

1 egg            ] boil (1 min, wait 6 min) ] peel (1 min)  \
1 slice bread    ] toast (1 min, wait 2 min) \ spread       | serve (1 min)
1/2 tbsp butter                              / (1 min)      /
1 sprig parsley
```
Read it from left to right. The egg is boiled and then peeled, the bread is toasted and then spread with the butter, and the last bracket gathers both. No bracket gathers the parsley.

From the top of this project, build the program and run it for three people:
```sh
stet build
tmp/main examples/egg-on-toast.txt --serves 3
```
It prints this page:
```text
# Egg on toast

Serves 3. Takes 9 min, with 5 min hands-on.

## Unused: these never reach the finished dish

- 3 sprigs parsley, on line 7

## Scaling

Amounts are multiplied by 3. Times, and numbers in the actions, are as written.

## Shopping list

- 3 eggs
- 3 slices bread
- 1 1/2 tbsp butter

## Instructions

1. [0:00] Boil 3 eggs. Work for 1 min, then leave for 6 min, until 0:07.
2. [0:03] Meanwhile, toast 3 slices bread. Work for 1 min, then leave for 2 min, until 0:06.
3. [0:06] Spread the bread from step 2 and 1 1/2 tbsp butter. Work for 1 min.
4. [0:07] Peel the eggs from step 1. Work for 1 min.
5. [0:08] Serve the eggs from step 4 and the mixture from step 3. Work for 1 min.

Ready at 0:09.
```
There are two larger recipes in examples/.

## Drawing a recipe
- **The top** may have a `# Title` and a line such as `Serves 4`. Later lines that start with `# ` are comments.
- **Ingredients** go down the left, one to a line. Each has an amount, a name and perhaps a note after a comma, as in `1 1/2 cups flour, sifted`. An amount can be `2`, `0.75`, `3/4`, `1½`, `1 and 1/2` or `1 & 1/2`, or a range such as `2-3`, `2 to 3` or `2 or 3`, or be left out.
- **A bracket** is `\` at the top, `|` down the side and `/` at the bottom, all in one column, with spaces around them. `]` is a bracket for one line. You can also draw with `┐ │ ├ ┘`, and lead up to a bracket with `-` or `─`, after a space.
- **It gathers** the ingredients on its lines, and each earlier mixture whose action is written on one of them. So `] peel (1 min)` after an action carries on with that whole mixture.
- **Its action** goes to its right, on any of its lines, and ends with its times: `(2 min)` of work, `(wait 1 h 30 min)`, or `(30 s, wait 5 min)` for work and then a wait. The cook is busy during the work, and free during the wait.
- **A `_` says where the inputs go** in the action's sentence, as in `pour _ into a tin`. An action that names its own food needs one to read well: write `add salt to _`, since `add salt` comes out as "Add salt 2 eggs".
- **A name for the mixture** may follow the times, as in `(2 min) = batter`. Later steps then call it "the batter".
- **A bracket that gathers nothing** is a job such as heating the oven. The bracket that gathers it waits for it.
- **The finished dish** is the rightmost bracket with food in it. Whatever doesn't reach it is listed as unused.

## Running it
The command reads the file that you name, or else its standard input.

    tmp/main examples/spaghetti.txt
    tmp/main examples/banana-bread.txt --serves 12
    tmp/main --scale 2/3 < examples/spaghetti.txt
    tmp/main examples/spaghetti.txt --scale 3 --work 1.5

- **`--scale N`** multiplies the amounts by N, which is a number above 0, such as `2`, `1.5` or `2/3`.
- **`--serves N`** scales the amounts to serve N, if the recipe has a `Serves` line. It can't be given with `--scale`.
- **`--work N`** multiplies each step's work by N, for a slower or a quicker cook.

If the recipe has a mistake, the command prints no page, and points to the mistake in its line. It exits with 1 for a mistake in the recipe or limits that it finds no plan for, 2 for a wrong option or a file that can't be read, and 3 if output was lost.

## What the plan takes for granted
- **Equipment is unlimited.** The cook is the only thing that steps compete for, so two of them may want the oven at once.
- **A plain wait may end while the cook is busy.** It's the least time before the next step. The instructions say when each wait is over, so that the cook can set a timer.

## Waits with limits
A wait may have a limit, so that nothing overcooks. Here the egg has to be chilled after exactly six minutes:
```text
1 egg       ] boil (1 min, wait exactly 6 min) ] chill (1 min, wait 5 min) \ serve (1 min)
200 g pork  ] fry (10 min)                                                 /
```
The pork would hold up the egg, so it's fried afterward:
```text
1. [0:00] Boil 1 egg. Work for 1 min, then leave for 6 min, until 0:07. Don't leave it past 0:07.
2. [0:07] Chill the egg from step 1. Work for 1 min, then leave for 5 min, until 0:13. Set a timer, as the step that takes it isn't until 0:18.
3. [0:08] Meanwhile, fry 200 g pork. Work for 10 min.
4. [0:18] Serve the egg from step 2 and the pork from step 3. Work for 1 min.
```
- **A limit is written as a rising range,** joined by a dash, `to` or `or`, as in `(1 min, wait 45 s to 1 min)` or `(wait 6-8 min)`. The first time may leave out its unit if the second has only one. `wait exactly 6 min` has both ends the same, `wait exactly 0 min` means "use it at once", and `wait up to 2 min` is `wait 0-2 min`. A plain wait has no limit, and work is always one length.
- **The step that takes the mixture** starts between the wait's two ends, counted from the end of the work. That holds for a job without food too. The dish is ready at its wait's lower end. Limits aren't scaled, and those on unused steps are ignored.
- **Limits come before speed,** so the cook may stand idle and the dish may be later.
- **Limits can clash,** if two mixtures for one step need the cook at the same moment. The recipe is then refused with "one cook can't keep the limits", at the step where they meet.

No page breaks a limit, however large the recipe. What else is promised depends on its size:
- **With up to 10 used steps,** the plan is the quickest that keeps the limits, and the recipe is refused only if there's none.
- **At any size,** a recipe gets its page if no step takes two or more inputs that have limits. Work is fitted into its waits, but the plan may not be the very quickest.
- **Any other recipe** may be refused because the search `gave up`, which doesn't mean that there's no plan. That's rare unless many limits are tied to one step. A dinner of 20 steps with several limits usually gets its page in under half a second.

## A slower or a quicker cook
`--work N` multiplies each step's work by N, which is above 0 and is written as for `--scale`. Give it alone, or with `--scale` or `--serves`, which change no time themselves. With `--work 1/2`,
```text
2 apples ] slice (5 min) ] chill (wait 10 min) ] dress (45 s)
```
has these instructions, and the page's Scaling section says what was done:
```text
1. [0:00:00] Slice 2 apples. Work for 3 min.
2. [0:03:00] Chill the apples from step 1. Leave for 10 min, until 0:13:00.
3. [0:13:00] Dress the apples from step 2. Work for 23 s.
```
- **Work is rounded up,** to whole minutes if it was whole minutes, and otherwise to whole seconds. No work stays no work.
- **Waits and their limits stay as written.** The plan is made from the new times, so limits that a quicker cook can keep may clash for a slower one.
- **A used step is refused** if its work would be over 100 years, or if it would have less time than its words state. So `knead for 10 min (10 min)` can't be halved. If that time is only a guide, write `knead (about 10 min) (10 min)`.

## The fine points

### Amounts
- **Further amounts** may follow an amount in a measure, which is mg, g, kg, ml, l, tsp, tbsp, fl oz, oz, lb, cup, pint, quart or gallon. Each is in a measure too, and may be a range. It comes directly (`1 lb 4 oz apples`), after `plus`, `+`, `and` or `&` (`1 cup plus 2 tbsp sugar`), after `or` or a `/` with no spaces around it (`200g/7oz flour`, which is printed with `or`), or alone in parentheses, where it may begin with `about` (`1 cup (about 240 ml) milk`). All are scaled, but nothing is converted or carried, so twice `1 lb 12 oz` is `2 lb 24 oz`. Such an ingredient keeps its own line on the shopping list.
- **Any other `and`, `&`, `plus` or `+`** straight after an amount is refused, as in `1 and a half cups oats`.
- **Two forms of number** are refused in any amount, as they're easily misread. One is a fraction whose top has two or more digits and is larger than its bottom, as in `11/2 cups`, which is how 1½ often pastes. The other is a number of 1 or more with exactly three digits after its point, in mg, g or ml, as in `1.000 g`. Others are taken literally: `4-6 oz fillets` is a range, and `1 pound cake` is a pound of cake.
- **Any other number isn't scaled.** It stays as written, and when scaling, the page lists its ingredient under "check these". Twice `2 cans (400 g) tomatoes` is `4 cans (400 g) tomatoes`, and twice `1 cup or 2 sticks butter` is `2 cups or 2 sticks butter`. English words from `one` to `hundred` count as such numbers, and so does `a` or `an` straight after `plus`, `+`, `and` or `&`, as in `2 eggs plus a yolk`. No other `a` is noticed, nor is `half`, so twice `2 eggs with a yolk` keeps one yolk, with no warning.

### Names
- **A comma ends the name,** and the rest is a note, unless the word just before it is a describing word. That's one that ends in `less`, or in `ed` but not `eed`, or one of small, medium, large, extra-large, big, ripe, firm, soft, fresh, raw, cold, warm, hot, lean, thick, thin, whole, bone-in and skin-on, whatever its capitals. The name keeps such a comma, so twice `1 large, ripe banana, mashed` is `2 large, ripe bananas (mashed)`. No other word is known to describe: `1 juicy, ripe pear` and `1 juicy, ripe plum` are both named `juicy`, and are added up, so leave that comma out.
- **A later step calls a mixture** by the name that you gave it, as it's written, or else by its one food, or else "the mixture". From a food's name it leaves out every part in parentheses, then a first word `T`, `t`, `Tbs` or `c`, with or without a full stop, and then a first word `of`. So `2 cans (400 g) tomatoes` becomes "the tomatoes", and `2 T of butter` "the butter". If that leaves nothing, or a numeral, as `1 cup or 2 sticks butter` does, it says "the mixture". Other spellings, other units and numbers in words stay, as in "the knob of butter". The shopping list and the step that first takes the food have all of it.

### Actions
- **An action has one set of times.** Times in any earlier parentheses are refused, so give a second action its own bracket, and write a mere remark as `(about 5 min)`.
- **A time in an action's words** can't be longer than its work and wait together, where a wait with a limit counts as its lower end, so `simmer for 20 min (1 min)` is refused. Write `simmer for 20 min (1 min, wait 20 min)`. Such a time is a number and then a unit of time as a whole word, with or without a space. `1 h 30 min` is one time, a range counts as its lower end, and separate times aren't added. A bare `s`, `m` or `d` isn't noticed, since `1M` is a piping tip. Nor is a time without numerals, such as `overnight`, or a remark in parentheses, such as `(up to 2 h)`.
- **Only a name may follow the times.** It stands on one line, so any words on the bracket's lines below it are refused. So is a name that states a time, in the forms that are noticed in an action's words, as in `= batter, then chill for 30 min`. Other words on its line are part of the name, so `= batter, then chill overnight` isn't refused, and gets no time.
- **A `_` has to be a word by itself.** A second one, or one with no food to stand for, becomes "it".
- **A wait can't break at a lone dash,** since a dash that stands by itself at either end of a line is a leader. So `wait 0 min -` above `30 s` is refused, and so is `wait 0 min` above `- 30 s`. That goes for one `-` or `─` between any two parts of a wait. A longer leader, or a dash anywhere else in the action, is still left out, so `cut into 1 -` above `2 cm dice` loses its dash.

### The file
- **A file holds one recipe,** so a row that begins with `Serves`, whatever its capitals and whatever follows, is refused unless it's at the top, with no bracket beside it. A second recipe that has no such line, or says `Makes 12`, isn't noticed.
- **Invisible characters** often come with pasted text. U+200B, U+2060 and U+FEFF are ignored wherever they stand. An ingredient's name, an action or a mixture's name that's made only of others, such as U+200D or U+00AD, is refused. Anywhere else those others are kept, and count as part of their word, so a name with a soft hyphen in it isn't added up with one that has none.

## What's proved, and what's tested
In short, it's proved that the plan uses each ingredient or lists it as unused, that one cook can keep to its times, and that scaling and adding up are exact. It's only tested that the drawing is read correctly, that the page is put together and worded correctly, and that the plan is a quick one. `stet prove` checks the proofs, and `stet test --scripts` runs the tests.

### What's proved
These hold for any recipe once it has been read:
- **Each ingredient** either flows into the finished dish or is on the plan's unused list, and never both.
- **The plan** has each step of the dish once, after the steps that feed it, and no others. No step starts before its inputs' work and waits are over, and no two hands-on jobs overlap. None of this relies on a check at run time.
- **No step of a plan starts after the limit** of one of its inputs. This is checked on every call: the check is proved right, and a plan that failed it would stop the program with no page. Planning only ever refuses a recipe at a used step that takes two or more inputs with limits. If no used step has a limit, planning for limits changes nothing.
- **Scaling** multiplies each ingredient's amount, each of its further amounts and the `Serves` count by exactly the same factor, at both ends of a range, and changes no step. The factor is the number given to `--scale`, or the one that brings `Serves` to exactly the number given to `--serves`, or else 1.
- **`--work N`** changes only work, and never an amount, a wait or a limit. Each used step's work is multiplied by N and rounded up, to whole minutes if it was whole minutes, and otherwise to whole seconds. `--work 1` changes nothing. It only refuses a used step, and only if the new work is over 100 years or fails the check against the times in its words. That check is made on every call, and is itself only tested.
- **The shopping list** counts each ingredient that it's given toward just one line, and has no other lines. A line is either one ingredient unchanged, with all its further amounts, or the exact total of ingredients whose names match and that have one amount each, in one unit. Nothing is added up if a number was found in its name or note.
- **Each instruction** begins with its step's start. It gives the step's work, its wait and when that ends, and then the time of its limit, or for a plain wait, when the mixture is taken if that's later. `Takes` and `Ready at` are the time from the first start until the dish is ready, and `hands-on` is all the work in the dish's steps. Each time reads back exactly, so a page without seconds has rounded none of the plan's times.
- **Fractions** are added, multiplied and divided exactly at any size, and each is written as a number that has exactly its value.

The proofs stop at these places:
- They cover runs that finish. That the program never stops without a page is only tested. Indexes and sums of times are checked at run time.
- They start from the recipe as it was read. It's proved that its steps flow rightward and that no step takes the dish, but not that it's what was drawn. The times that they speak of are those in an action's last parentheses, with the work as `--work` leaves it.
- On the page, they cover the times, the `Serves` count and how a fraction is written. They don't cover the rest of the wording, the Unused and Scaling sections, or how the parts are put together.

### What's only tested
- **Reading is tested,** for the drawing, its numbers, its times and the options. So is refusing what can't be read, such as a later `Serves` line or a wait that breaks at a dash.
- **Amounts** are drawn at random in all the forms above, to test that every part is read, and is printed scaled in each place. Tests also show that fractions are in lowest terms.
- **Names** are tested for where they end and which of them match, on each describing word, and on random foods with and without commas. What a later step calls a food is tested on random rows with spoons, other amounts and parentheses.
- **The shopping list** is tested for finding the numbers in a name or a note, for adding up all that it can, and for the notes on a total.
- **Putting the page together** is tested: that it's made with the options' factors, that the list is given the used ingredients, that the unused ones are printed, that each instruction names its inputs, and all the wording. Scripts check the rules on the printed page and compare every line with a model, for random recipes of up to 10,000 ingredients. Those have limits, unused steps, jobs without food, times in seconds and ingredients that share a name, and are run with and without `--work`.
- **Each action is checked as it's read,** so that it has the time that its words state, and again if `--work` changes it. The check is tested on random wordings, and only notices the forms under "Actions". It's also checked that only a name follows the times, and that the name states no time. That check is tested on random line breaks and wordings.
- **Invisible characters** are tested to show that the three ignored ones change no page, wherever they stand, and that what's made only of others is refused.
- **A plan without limits** is compared with every possible order for random recipes of up to seven steps, to test that it's quick. The search has a fixed budget, so a recipe of more than 10 steps may not get the very quickest plan. One of 15 steps is known to miss it by a minute.
- **The search with limits** is tested for finding a plan, and for being right when it says that they clash. For random recipes of up to six steps, it's compared with every timetable in whole minutes: none is quicker, none puts a step off without bringing another forward, and a refusal is at a step that can't be reached though each of its inputs can. For larger ones, it's tested that there's a page if no step takes two inputs with limits, and that no step could be put off by itself.

## Finding your way in the code
src/main.stet is the command. It has recipe.stet read the drawing, and page.stet scale the recipe, plan it and write the page. The top of src/plan.stet has a map of the planner. Each module's tests are beside it, the scripts in test/ try the built program, and NOTES.md has the rules that must always hold.
