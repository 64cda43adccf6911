import ./numbers { max_number }

test "a backoff doubles up to its maximum, and is fixed without one" {
  fixed = CallPolicy { service: "db", timeout_ms: 1, backoff_ms: 10 }
  growing = CallPolicy { ..fixed, max_backoff_ms: 50 }
  expect [1, 2, 3].map(n => fixed.backoff(n)) == [10, 10, 10]
  expect [1, 2, 3, 4, max_number].map(n => growing.backoff(n)) == [10, 20, 40, 50, 50]
}

test "a client makes each request that's due before its end" {
  call = CallPolicy { service: "db", timeout_ms: 1 }
  client = Client { name: "users", per_second: 10, from_ms: 50, until_ms: 250, call }
  expect client.request_count() == 2
  expect Client { ..client, until_ms: 251 }.request_count() == 3
  expect Client { ..client, until_ms: 51 }.request_count() == 1
  expect Client { ..client, per_second: 0 }.request_count() == 0
}
