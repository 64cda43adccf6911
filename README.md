# Retry Storm Sandbox

A library for Go that simulates requests passing through services with queues, timeouts and retries.
