import ./samples { job, singles }

test "a ticket that's torn between two kinds gets one in each half" {
  // Each ticket has a pair of either kind, and the pairs of one kind share a sole.
  options: List<Job> = [
    job(0, 0, 1),
    job(0, 3, 4),
    job(1, 1, 2),
    job(1, 4, 5),
    job(2, 0, 2),
    job(2, 3, 5),
  ]
  split = find(Relaxation(singles, options)) else panic("every option has half a share")
  [early] = options.filter(option => split.is_early(option)) else panic("one is early")
  [late] = options.filter(option => split.is_late(option)) else panic("one is late")
  expect early.ticket == late.ticket and early.right < 3 and late.left >= 3
}

test "one kind of sole can't be split" {
  expect find(Relaxation(singles, [job(0, 0, 1), job(1, 1, 2), job(2, 0, 2)])) is none
}
