fn job(work: Int, wait: Int, limit: Int?, taker: Size?) -> Job {
  Job { step: 0, work, wait, limit, taker }
}

fn leads_after(jobs: [Job], groups: [List<Size>], order: List<Size>) -> List<Int> {
  put_off(jobs, groups, Lineup.of(jobs, order)).leads
}

test "a group moves as one into a wait that holds it" {
  jobs = [job(1, 0, none, none), job(1, 10, none, 0), job(1, 0, none, 0), job(1, 3, 3, 2)]
  expect leads_after(jobs, [[0], [1], [2, 3]], [0, 1, 2, 3]) == [0, 11, 1, 5]
}

test "a job moves past another of its group, but not beyond the limit of its input" {
  // Job 1 can't move, and there's no room for job 3 in its wait.
  jobs = [job(1, 0, none, none), job(1, 10, 10, 0), job(1, 0, 20, 0), job(15, 0, each(11, 4), 2)]
  expect leads_after(jobs, [[0, 1, 2, 3]], [0, 1, 2, 3])
    == [0, 11, if jobs[3].limit == 11 { 1 } else { 7 }, 12]
}

test "a group is placed so that each of its jobs has a gap" {
  jobs = [job(1, 0, none, none), job(2, 3, none, 0), job(1, 0, none, 0), job(1, 2, 2, 2)]
  expect fill(jobs, [[0], [1], [2, 3]]).leads == [0, 4, 3, 6]
}
