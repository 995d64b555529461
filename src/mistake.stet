// What can be wrong with a recipe, and how that's said to its author.

pub table Problem   | message: Str {
  bad_amount        | "can't read this amount: write it as 2, 0.5, 1 1/2 or 2-3, followed by a space"
  lost_space        | "this amount could be misread: write 11/2 as 1 1/2, or as 5 1/2"
  thousands_point   | "this amount could be misread: write 1.000 g as 1000 g, or as 1 g"
  zero_amount       | "an amount has to be more than 0"
  bad_range         | "a range goes from less to more, as in 2-3; one and a half is 1 1/2"
  two_numbers       | "there are two numbers in a row: write a size as in 2 cans (400 g) tomatoes"
  no_name           | "this ingredient has no name"
  unseen_name       | "this ingredient has no name, only characters that can't be seen: delete them"
  no_action         | "this bracket has no action, such as: whisk (2 min)"
  no_times          | "this action has to end with its times, as in (2 min) or (2 min, wait 1 h)"
  two_times         | "an action has one set of times, as in (2 min, wait 1 h): start a new bracket, or write a remark as (about 5 min)"
  too_little_time   | "this action's words give a longer time than its work and wait: put the time in the last parentheses, as in (1 min, wait 20 min)"
  bad_time          | "can't read these times: write them as in (2 min), (wait 1 h 30 min) or (30 s, wait 5 min)"
  dash_in_wait      | "can't read these times: a dash at a line break is taken for a leader, so write the wait on one line"
  bad_limit         | "a wait's range goes from less to more, as in (wait 6-8 min); one length is (wait exactly 6 min)"
  part_of_second    | "a time has to be a whole number of seconds"
  time_too_long     | "a time can't be over 100 years"
  work_too_long     | "a time can't be over 100 years, and this step's work would be: use a smaller --work"
  work_too_short    | "this action's words give a longer time than its work and wait would be: use a larger --work, or write the time as a remark, as in (about 10 min)"
  bad_label         | "only a name for the mixture can follow the times, as in (2 min) = batter"
  words_below_name  | "a mixture's name stands on one line, with no words below it: give any further action its own bracket"
  time_in_name      | "a mixture's name can't state a time: give any further action its own bracket"
  tab               | "use spaces here: a tab's width depends on the editor, so brackets wouldn't line up"
  control_character | "this is a control character"
  crowded_mark      | "a bracket needs a space on each side"
  no_top            | `this bracket has no top: it has to line up under a \`
  no_bottom         | "this bracket has no bottom: it has to go on in the same column, down to a /"
  cuts_mixture      | "this bracket covers part of an earlier one: to take that mixture, it has to cover its action"
  no_dish           | "there's no dish: no bracket gathers an ingredient"
  two_dishes        | "two brackets are furthest right: add one that gathers both into the finished dish"
  limits_clash      | "one cook can't keep the limits of the mixtures that meet here: try wider ranges, or fewer limits"
  gave_up           | "the search gave up before it found a plan for the limits that meet here: try wider ranges, or fewer limits"
  bad_serves        | "write how many it serves as one number, as in: Serves 4"
  late_serves       | "a file holds one recipe, with Serves at its top"
}

// Both count from 1. A column is one on the screen, so a wide character takes two.
pub data Place { line: Int, column: Int }

pub data Mistake { place: Place, problem: Problem }
