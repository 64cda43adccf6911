// Simulates requests that pass through services with queues, timeouts and retries.
