package retrystorm

import (
	"fmt"
	"os"
	"regexp"
	"strings"
	"testing"
)

// storm returns the example, in which users call api, and api calls auth and then db.
func storm(t *testing.T) Scenario {
	t.Helper()
	data, err := os.ReadFile("../../examples/storm.json")
	if err != nil {
		t.Fatal(err)
	}
	scenario, err := ParseScenario(data)
	if err != nil {
		t.Fatal(err)
	}
	return scenario
}

// These numbers depend on just when jitter is drawn, for retries that are sent and those that aren't.
func TestTheStormKeepsItsNumbersWithADeadlineABudgetAndRetryAfter(t *testing.T) {
	scenario := storm(t)
	api, db := &scenario.Services[0], &scenario.Services[2]
	api.Calls[1].DeadlineMs, api.Calls[1].MaxBackoffMs = 120, 80
	api.RetryBudget = &RetryBudget{Percent: 10, Burst: 10}
	*db.QueueLimit, db.RetryAfterMs = 20, 60
	report := simulate(t, scenario)
	expect(t, report.Clients[0].Requests, Outcomes{Total: 20_000, Succeeded: 19_063, Failed: 937})
	expect(t, report.Services[0].Retries, Retries{Sent: 387, Refused: 1356, OutOfTime: 530})
	expect(t, report.Services[2].Rejected, 2083)
}

// Each of ten more clients makes one request during the outage.
func TestQuietClientsDontPushTheStormOutOfTheReport(t *testing.T) {
	scenario := storm(t)
	for n := int64(0); n < 10; n++ {
		scenario.Clients = append(scenario.Clients, Client{
			Name: fmt.Sprint("cron", n), PerSecond: 1, FromMs: 20_000 + 1000*n, UntilMs: 21_000 + 1000*n,
			Call: scenario.Clients[0].Call,
		})
	}
	var got string
	for _, path := range simulate(t, scenario).Paths {
		got += fmt.Sprintln(strings.Join(path.Path, " > "), path.Attempts)
	}
	want := `^users > api > db 94760\nusers > api 34952\nusers > api > auth 34952\n(cron\d > api > db 6\n){7}$`
	if !regexp.MustCompile(want).MatchString(got) {
		t.Errorf("got these paths:\n%s", got)
	}
}

func TestABudgetBelongsOnTheCallers(t *testing.T) {
	scenario := storm(t)
	api, db := &scenario.Services[0], &scenario.Services[2]
	db.RetryBudget = &RetryBudget{Percent: 10, Burst: 10}
	const want = `invalid scenario: the service "db" has a retry budget but makes no calls: ` +
		"a budget limits the retries that its owner sends, so it belongs on the callers"
	expectRefusal(t, scenario, Options{}, ErrInvalidScenario, want)
	api.RetryBudget, db.RetryBudget = db.RetryBudget, nil
	if _, err := Simulate(scenario, Options{}); err != nil {
		t.Errorf("a budget on api gave %v", err)
	}
}
