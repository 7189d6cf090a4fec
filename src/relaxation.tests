import ./samples { job, singles, stocked }

// Each two of these share a sole, so the best that fractions can do is half of each.
const triangle: List<Job> = [job(0, 0, 1), job(1, 1, 2), job(2, 2, 0)]

fn percents(relaxed: Relaxation) -> List<Int> {
  relaxed.shares().map(share => (100.0 * share.amount).round().to_int() else panic("it's a number"))
}

test "three jobs on three soles get half each" {
  relaxed = Relaxation(singles, triangle)
  expect percents(relaxed) == [50, 50, 50] and relaxed.ceiling() == 1
}

test "committing to a job makes it whole, and drops its rivals" {
  var relaxed = Relaxation(singles, triangle)
  relaxed.commit_to([triangle[1]])
  expect percents(relaxed) == [100] and relaxed.shares()[0].job == triangle[1]
}

test "a job that blocks two others gets no share" {
  relaxed = Relaxation(singles, [job(0, 0, 1), job(1, 0, 2), job(2, 1, 3)])
  expect relaxed.ceiling() == 2 and relaxed.shares().all(share => share.job.ticket != 0)
}

test "with two of each sole, the three jobs are whole" {
  relaxed = Relaxation(stocked([2, 2, 2]), triangle)
  expect percents(relaxed) == [100, 100, 100] and relaxed.ceiling() == 3
}

test "a job that's committed to stays whole, though its soles would do more good elsewhere" {
  greedy = job(0, 0, 0)
  options: List<Job> = [greedy, job(1, 0, 1), job(2, 0, 1), job(3, 0, 1)]
  var relaxed = Relaxation(stocked([3, 3]), options)
  expect relaxed.ceiling() == 3
  relaxed.commit_to([greedy])
  expect relaxed.ceiling() == 2 and percents(relaxed) == [100, 100]
  expect relaxed.shares().any(share => share.job == greedy)
}

test "substitutes share the allowance" {
  options = triangle.map(option => Job { ..option, is_substitute: option.ticket > 0 })
  expect Relaxation(stocked([2, 2, 2], substitutes: 1), options).ceiling() == 2
}
