test "jobs take the workers, then the queue, and are then rejected" {
  var pool = Pool<Int>.new(1, 2)
  expect [1, 2, 3, 4].map(job => pool.admit(job)) == [:started, :queued, :queued, :rejected]
  expect pool.release() == 2 and pool.release() == 3 and pool.release() is none
  expect pool.admit(5) == :started
}

test "a limit of 0 means no queue, and none means no limit" {
  var strict = Pool<Int>.new(1, 0), patient = Pool<Int>.new(1, none)
  expect strict.admit(0) == :started and strict.admit(1) == :rejected
  for job in 0..1000 { expect patient.admit(job) != :rejected }
}
