{
  "seed": 1,
  "clients": [
    {
      "name": "users",
      "per_second": 500,
      "until_ms": 40000,
      "random_arrivals": true,
      "call": {"service": "api", "timeout_ms": 1000, "max_attempts": 2}
    }
  ],
  "services": [
    {
      "name": "api",
      "workers": 800,
      "queue_limit": 200,
      "work_ms": 2,
      "calls": [
        {"service": "auth", "timeout_ms": 100},
        {"service": "db", "timeout_ms": 200, "max_attempts": 3, "backoff_ms": 20, "jitter": true}
      ]
    },
    {"name": "auth", "workers": 8, "work_ms": 2, "work_spread_ms": 2},
    {"name": "db", "workers": 10, "queue_limit": 1000, "work_ms": 10, "work_spread_ms": 4}
  ],
  "faults": [{"service": "db", "from_ms": 10000, "until_ms": 12000, "delay_ms": 100}]
}
