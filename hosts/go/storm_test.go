package retrystorm

import (
	"os"
	"testing"
)

// storm returns the example, in which users call api, and api calls auth and then db.
func storm(t *testing.T) Scenario {
	t.Helper()
	data, err := os.ReadFile("../../examples/storm.json")
	if err != nil {
		t.Fatal(err)
	}
	scenario, err := ParseScenario(data)
	if err != nil {
		t.Fatal(err)
	}
	return scenario
}

// These numbers depend on just when jitter is drawn, for retries that are sent and those that aren't.
func TestTheStormKeepsItsNumbersWithADeadlineABudgetAndRetryAfter(t *testing.T) {
	scenario := storm(t)
	api, db := &scenario.Services[0], &scenario.Services[2]
	api.Calls[1].DeadlineMs, api.Calls[1].MaxBackoffMs = 120, 80
	api.RetryBudget = &RetryBudget{Percent: 10, Burst: 10}
	*db.QueueLimit, db.RetryAfterMs = 20, 60
	report := simulate(t, scenario)
	expect(t, report.Clients[0].Requests, Outcomes{Total: 20_000, Succeeded: 19_063, Failed: 937})
	expect(t, report.Services[0].Retries, Retries{Sent: 387, Refused: 1356, OutOfTime: 530})
	expect(t, report.Services[2].Rejected, 2083)
}
