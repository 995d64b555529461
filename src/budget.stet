// Limits how long a search goes on.

// This counts the times that a search looks at a step. It's a count and not a time, so that one
// recipe always gets the same answer.
pub type Budget { max_looks: Int?, pub readonly looks: Int = 0 }

pub fn Budget.of(max_looks: Int) -> Budget { Budget { max_looks } }

pub fn Budget.unlimited() -> Budget { Budget { max_looks: none } }

pub fn Budget.spend(edit self, looks: Int) { @looks += looks }

pub fn Budget.is_spent(self) -> Bool { @max_looks is some(most) and @looks >= most }

// Returns a budget for a part of the search, which is no more than what's left of this one.
pub fn Budget.share(self, looks: Int) -> Budget {
  Budget.of(if @max_looks is some(most) { min(most - @looks, looks) } else { looks })
}
