package retrystorm

import "testing"

// These tests say which error is given when there are several to choose from. src/plan.tests has the
// whole order of a scenario's problems.

// Each setting is right by itself, but they fit together badly in every way that there is.
func withTenProblems(t *testing.T) Scenario {
	t.Helper()
	scenario, err := ParseScenario([]byte(`{
		"services": [
			{"name": "a", "workers": 1, "retry_after_ms": 5},
			{"name": "b", "workers": 1, "min_time_left_ms": 5},
			{"name": "c", "workers": 1, "retry_budget": {"percent": 10, "burst": 1}},
			{"name": "d", "workers": 1, "calls": [
				{"service": "a", "timeout_ms": 9}, {"service": "y", "timeout_ms": 9}, {"service": "d", "timeout_ms": 9}
			]},
			{"name": "e", "workers": 1, "calls": [{"service": "a", "timeout_ms": 9, "jitter": true}]}
		],
		"clients": [
			{"name": "users", "per_second": 1, "until_ms": 1000, "call": {"service": "e", "timeout_ms": 9},
				"retry_budget": {"percent": 10, "burst": 0}},
			{"name": "a", "per_second": 1, "until_ms": 1000, "call": {"service": "e", "timeout_ms": 9}}
		],
		"faults": [
			{"service": "x", "until_ms": 1},
			{"service": "d", "until_ms": 1, "delay_ms": 1000000000},
			{"service": "d", "until_ms": 1, "delay_ms": 1000000000}
		]
	}`))
	if err != nil {
		t.Fatal(err)
	}
	return scenario
}

func TestOnlySimulateChecksHowSettingsFitTogether(t *testing.T) {
	expectRefusal(t, withTenProblems(t), Options{}, ErrInvalidScenario, `invalid scenario: the name "a" is used twice`)
}

func TestBadOptionsComeBeforeABadScenario(t *testing.T) {
	expectRefusal(t, withTenProblems(t), Options{TopPaths: -1}, ErrInvalidOptions,
		`invalid options: "top_paths": must be 0 to 1000000000`)
}

func TestTooManyAttemptsComeBeforeTooManySamples(t *testing.T) {
	expectRefusal(t, storm(t), Options{MaxAttempts: 100, MaxSamples: 1}, ErrTooLarge,
		"too large: the scenario needs more than max_attempts, which is 100")
}

func TestAServicesBudgetComesBeforeAClients(t *testing.T) {
	scenario, budget := storm(t), &RetryBudget{Percent: 100}
	scenario.Clients[0].RetryBudget, scenario.Services[0].RetryBudget = budget, budget
	expectRefusal(t, scenario, Options{}, ErrInvalidScenario, `invalid scenario: the retry budget of "api" has a `+
		"burst of 0, so it allows no retries: a percentage needs a burst of at least 1")
}

func TestAServicesFirstCallComesBeforeItsSecondAndAClients(t *testing.T) {
	scenario := storm(t)
	scenario.Clients[0].Call.Jitter = true
	scenario.Services[0].Calls[0].MaxBackoffMs = 50
	scenario.Services[0].Calls[1].BackoffMs = 0
	expectRefusal(t, scenario, Options{}, ErrInvalidScenario,
		`invalid scenario: the call from "api" to "auth" has no backoff: max_backoff_ms needs backoff_ms`)
}
