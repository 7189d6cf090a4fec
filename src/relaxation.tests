fn job(ticket: Size, left: Size, right: Size) -> Job { Job { ticket, left, right } }

// Each two of these share a sole, so the best that fractions can do is half of each.
const triangle: List<Job> = [job(0, 0, 1), job(1, 1, 2), job(2, 2, 0)]

fn percents(relaxed: Relaxation) -> List<Int> {
  relaxed.shares().map(share => (100.0 * share.amount).round().to_int() else panic("it's a number"))
}

test "three jobs on three soles get half each" {
  relaxed = Relaxation(triangle)
  expect percents(relaxed) == [50, 50, 50] and relaxed.ceiling() == 1
}

test "committing to a job makes it whole, and drops its rivals" {
  var relaxed = Relaxation(triangle)
  relaxed.commit_to([triangle[1]])
  expect percents(relaxed) == [100] and relaxed.shares()[0].job == triangle[1]
}

test "a job that blocks two others gets no share" {
  relaxed = Relaxation([job(0, 0, 1), job(1, 0, 2), job(2, 1, 3)])
  expect relaxed.ceiling() == 2 and relaxed.shares().all(share => share.job.ticket != 0)
}
