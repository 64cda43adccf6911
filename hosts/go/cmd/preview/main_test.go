package main

import (
	"encoding/json"
	"errors"
	"fmt"
	"io"
	"regexp"
	"slices"
	"strings"
	"testing"

	"retrystorm"
)

// The example's fault lasts from 10 s to 12 s.
func TestStormSustainsItselfUnlessRetriesHaveABudget(t *testing.T) {
	for _, c := range []struct {
		budget       *retrystorm.RetryBudget
		lastInterval string
		worstPath    string
	}{
		{nil, "38s .................... 0%", "path load attempts retries users > api > db 4.74x"},
		{&retrystorm.RetryBudget{Percent: 10, Burst: 10}, "38s #################### 100%", "path load attempts retries users > api > db 1.05x"},
	} {
		var out strings.Builder
		if err := preview(&out, storm, c.budget, nil, retrystorm.Options{IntervalMs: 2000}); err != nil {
			t.Fatal(err)
		}
		words := strings.Join(strings.Fields(out.String()), " ")
		for _, want := range []string{" 8s #################### 100%", "12s .................... 0%", c.lastInterval, c.worstPath} {
			if !strings.Contains(words, want) {
				t.Errorf("no %q in:\n%s", want, out.String())
			}
		}
	}
}

// Each of ten more clients makes one request during the outage.
func TestQuietClientsDontPushTheStormOutOfTheReport(t *testing.T) {
	scenario, err := load(storm)
	if err != nil {
		t.Fatal(err)
	}
	for n := int64(0); n < 10; n++ {
		scenario.Clients = append(scenario.Clients, retrystorm.Client{
			Name: fmt.Sprint("cron", n), PerSecond: 1, FromMs: 20_000 + 1000*n, UntilMs: 21_000 + 1000*n,
			Call: scenario.Clients[0].Call,
		})
	}
	report, err := retrystorm.Simulate(scenario, retrystorm.Options{})
	if err != nil {
		t.Fatal(err)
	}
	var got string
	for _, path := range report.Paths {
		got += fmt.Sprintln(strings.Join(path.Path, " > "), path.Attempts)
	}
	want := `^users > api > db 94760\nusers > api 34952\nusers > api > auth 34952\n(cron\d > api > db 6\n){7}$`
	if !regexp.MustCompile(want).MatchString(got) {
		t.Errorf("got these paths:\n%s", got)
	}
}

func TestBadFilesAreRefused(t *testing.T) {
	for contents, want := range map[string]string{
		`{"service": []}`:                "service isn't allowed here. Did you mean services?",
		`{} {}`:                          "has a syntax error at byte 3",
		`{"services": [{"workers": 1}]}`: `"services[0].name": is needed`,
		`{"services": [{"name": "", "workers": 1}]}`: `"services[0].name": can't be empty`,
	} {
		expectFailure(t, 1, want, fileOf(t, contents))
	}
}

func TestABudgetOfZeroPercentIsStillABudget(t *testing.T) {
	// Only the burst of 10 is left.
	words := command(t, "-budget", "0", storm)
	_, paths, _ := strings.Cut(words, "path load attempts retries ")
	if want := "users > api > db 1.00x 20020 10 "; !strings.HasPrefix(paths, want) {
		t.Errorf("got %q, want %q first", paths, want)
	}
}

func TestABudgetBelongsOnTheCallers(t *testing.T) {
	scenario, err := load(storm)
	if err != nil {
		t.Fatal(err)
	}
	api, db := &scenario.Services[0], &scenario.Services[2]
	db.RetryBudget = &retrystorm.RetryBudget{Percent: 10, Burst: 10}
	const want = `invalid scenario: the service "db" has a retry budget but makes no calls: ` +
		"a budget limits the retries that its owner sends, so it belongs on the callers"
	_, err = retrystorm.Simulate(scenario, retrystorm.Options{})
	if !errors.Is(err, retrystorm.ErrInvalidScenario) || err.Error() != want {
		t.Errorf("a budget on db gave %v", err)
	}
	api.RetryBudget, db.RetryBudget = db.RetryBudget, nil
	if _, err := retrystorm.Simulate(scenario, retrystorm.Options{}); err != nil {
		t.Errorf("a budget on api gave %v", err)
	}
}

func TestTheBudgetFlagLeavesOutServicesThatMakeNoCalls(t *testing.T) {
	words := command(t, "-budget", "10", storm)
	for _, want := range []string{" users 20000 16986 ", "path load attempts retries users > api > db 1.05x 21006 "} {
		if !strings.Contains(words, want) {
			t.Errorf("no %q in:\n%s", want, words)
		}
	}
}

func TestTheBudgetFlagDoesWhatBudgetsInTheFileWould(t *testing.T) {
	scenario, err := load(storm)
	if err != nil {
		t.Fatal(err)
	}
	for _, percent := range []int64{0, 1, 10, 100, 1_000_000_000} {
		budget := &retrystorm.RetryBudget{Percent: percent, Burst: 10}
		scenario.Clients[0].RetryBudget, scenario.Services[0].RetryBudget = budget, budget
		data, err := json.Marshal(scenario)
		if err != nil {
			t.Fatal(err)
		}
		if command(t, "-budget", fmt.Sprint(percent), storm) != command(t, fileOf(t, string(data))) {
			t.Errorf("-budget %d gave another preview", percent)
		}
	}
}

func TestAPercentageNeedsABurst(t *testing.T) {
	const message = `the retry budget of %q has a burst of 0, so it allows no retries: ` +
		"a percentage needs a burst of at least 1"
	for _, percent := range []int64{1, 100} {
		budget := &retrystorm.RetryBudget{Percent: percent}
		for _, perSecond := range []int64{500, 0} {
			path := stormWith(t, func(s *retrystorm.Scenario) {
				s.Clients[0].RetryBudget, s.Clients[0].PerSecond = budget, perSecond
			})
			expectRefusal(t, path, fmt.Sprintf(message, "users"))
		}
		path := stormWith(t, func(s *retrystorm.Scenario) { s.Services[0].RetryBudget = budget })
		expectRefusal(t, path, fmt.Sprintf(message, "api"))
	}
}

// stormWithBudgets returns a file that has the example, with this budget on users and on api.
func stormWithBudgets(t *testing.T, budget retrystorm.RetryBudget) string {
	t.Helper()
	return stormWith(t, func(s *retrystorm.Scenario) {
		s.Clients[0].RetryBudget, s.Services[0].RetryBudget = &budget, &budget
	})
}

func TestABudgetWithABurstOrNoPercentageKeepsItsNumbers(t *testing.T) {
	for budget, want := range map[retrystorm.RetryBudget]int{
		{Percent: 0, Burst: 0}:   18_249,
		{Percent: 0, Burst: 5}:   18_237,
		{Percent: 10, Burst: 1}:  17_117,
		{Percent: 100, Burst: 1}: 5048,
	} {
		if got := numberAfter(t, " users 20000", command(t, stormWithBudgets(t, budget))); got != want {
			t.Errorf("with %+v, %d succeeded", budget, got)
		}
	}
}

func TestTheBudgetFlagReplacesAPercentageWithNoBurst(t *testing.T) {
	path := stormWithBudgets(t, retrystorm.RetryBudget{Percent: 100})
	expectFailure(t, 1, "a percentage needs a burst", path)
	if command(t, "-budget", "10", path) != command(t, "-budget", "10", storm) {
		t.Error("-budget 10 gave another preview")
	}
}

func TestJitterNeedsABackoff(t *testing.T) {
	path := stormWith(t, func(s *retrystorm.Scenario) { s.Services[0].Calls[1].BackoffMs = 0 })
	expectRefusal(t, path, `the call from "api" to "db" has no backoff: jitter needs backoff_ms`)
}

func TestDeadlinesEndTheStormOnlyWithAMinimum(t *testing.T) {
	printed := map[string]string{}
	for flags, want := range map[string]struct{ fewest, most int }{
		"":                         {5048, 5048},
		"-deadlines 0":             {0, 5499},
		"-deadlines 15":            {19_300, 19_600},
		"-deadlines 15 -budget 10": {19_000, 19_300},
	} {
		printed[flags] = command(t, append(strings.Fields(flags), storm)...)
		if got := numberAfter(t, " users 20000", printed[flags]); got < want.fewest || got > want.most {
			t.Errorf("with %q, %d succeeded", flags, got)
		}
	}
	const dropped = `service attempts rejected dropped late replies useful ms wasted ms [^>]* db \d+ \d+`
	if got := numberAfter(t, dropped, printed["-deadlines 0"]); got <= 60_000 {
		t.Errorf("with no minimum, db dropped %d", got)
	}
	for seconds := 12; seconds < 40; seconds += 2 {
		if got := numberAfter(t, fmt.Sprintf(" %ds [#.]+", seconds), printed["-deadlines 15"]); got != 100 {
			t.Errorf("with a minimum, %d%% succeeded at %d s", got, seconds)
		}
	}
}

// The flag replaces what the file says, even a minimum that would be refused by itself.
func TestTheDeadlinesFlagDoesWhatSettingsInTheFileWould(t *testing.T) {
	fileWith := func(honors bool, ms int64) string {
		scenario, err := load(storm)
		if err != nil {
			t.Fatal(err)
		}
		scenario.Clients[0].Call.DeadlineMs = 500
		for i := range scenario.Services {
			scenario.Services[i].HonorDeadlines, scenario.Services[i].MinTimeLeftMs = honors, ms
		}
		data, err := json.Marshal(scenario)
		if err != nil {
			t.Fatal(err)
		}
		return fileOf(t, string(data))
	}
	for _, ms := range []int64{0, 1, 15, 1_000_000_000} {
		if command(t, "-deadlines", fmt.Sprint(ms), fileWith(false, 60)) != command(t, fileWith(true, ms)) {
			t.Errorf("-deadlines %d gave another preview", ms)
		}
	}
}

func TestTheDeadlinesFlagIsRefusedOutsideItsRange(t *testing.T) {
	for _, path := range []string{storm, fileOf(t, "{}")} {
		for _, ms := range []string{"-1", "1000000001", "soon"} {
			expectFailure(t, 2, "must be 0 to 1000000000", "-deadlines", ms, path)
		}
	}
}

// The second request finds db busy from 10 ms to 100 ms.
func TestRetryAfterIsReadFromTheFile(t *testing.T) {
	const scenario = `{
		"services": [{"name": "db", "workers": 1, "work_ms": 100, %s}],
		"clients": [{"name": "users", "per_second": 100, "until_ms": 20,
			"call": {"service": "db", "timeout_ms": 130, "max_attempts": 3, "backoff_ms": 20}}]
	}`
	for _, c := range []struct{ flags, settings, client, service string }{
		{"", `"queue_limit": 0, "retry_after_ms": 0`, " users 2 1 1 0 ", " db 4 3 0 "},
		{"", `"queue_limit": 0, "retry_after_ms": 89`, " users 2 2 0 0 ", " db 4 2 0 "},
		{"", `"queue_limit": 0, "retry_after_ms": 90`, " users 2 2 0 0 ", " db 3 1 0 "},
		// This would be refused without the flag, which lets db drop attempts.
		{"-deadlines 100", `"retry_after_ms": 90`, " users 2 2 0 0 ", " db 3 0 1 "},
	} {
		words := command(t, append(strings.Fields(c.flags), fileOf(t, fmt.Sprintf(scenario, c.settings)))...)
		if !strings.Contains(words, c.client) || !strings.Contains(words, c.service) {
			t.Errorf("%s gave:\n%s", c.settings, words)
		}
	}
}

func TestTheStormKeepsItsNumbersWithoutRetryAfter(t *testing.T) {
	for flags, want := range map[string]int{"": 5048, "-deadlines 15": 19_497} {
		words := command(t, append(strings.Fields(flags), storm)...)
		if got := numberAfter(t, " users 20000", words); got != want {
			t.Errorf("with %q, %d succeeded", flags, got)
		}
	}
}

func TestTheIntervalFlagIsFollowedOrRefused(t *testing.T) {
	for _, ms := range []int{5, 1000, 7000} {
		_, timeline, _ := strings.Cut(command(t, "-interval", fmt.Sprint(ms), storm), " 0s ")
		// A line has a time, a bar, a percentage and two numbers for each of three services.
		if got, want := strings.Fields(timeline)[8], fmt.Sprint(float64(ms)/1000, "s"); got != want {
			t.Errorf("-interval %d gave a second line at %s", ms, got)
		}
	}
	expectFailure(t, 2, "-interval must be 1 to 1000000000", "-interval", "0", storm)
	expectFailure(t, 1, `"interval_ms": must be 1 to 1000000000`, "-interval", "-1", storm)
}

func TestAFaultWithNoEndIsntIgnored(t *testing.T) {
	path := fileOf(t, `{
		"services": [{"name": "db", "workers": 1}],
		"clients": [{"name": "users", "per_second": 10, "until_ms": 1000, "call": {"service": "db", "timeout_ms": 50}}],
		"faults": [{"service": "db", "error_percent": 100}]
	}`)
	expectFailure(t, 1, "until_ms", path)
}

// Whatever Go's own reader would fill in, drop or change, the preview wouldn't be of the file.
func TestASettingThatsMissingRepeatedOrUnreadableIsRefused(t *testing.T) {
	// It has just the settings that have no default, and each number or name is on a line by itself.
	const least = `{"services": [{
		"name": "db",
		"workers": 1,
		}], "clients": [{
		"name": "users",
		"per_second": 10,
		"until_ms": 1000,
		"retry_budget": {
		"percent": 10,
		"burst": 5,
		}, "call": {
		"service": "db",
		"timeout_ms": 50,
		}}], "faults": [{
		"service": "db",
		"until_ms": 500,
		}]}`
	lastComma := regexp.MustCompile(`,\s*}`)
	run := func(lines []string) error {
		contents := lastComma.ReplaceAllString(strings.Join(lines, "\n"), "}")
		return preview(io.Discard, fileOf(t, contents), nil, nil, retrystorm.Options{})
	}
	lines := strings.Split(least, "\n")
	if err := run(lines); err != nil {
		t.Fatal(err)
	}
	for at, line := range lines {
		if !strings.HasSuffix(line, ",") {
			continue
		}
		key, _, _ := strings.Cut(line, ":")
		for _, damaged := range []string{
			"", line + line, strings.ToUpper(key) + line[len(key):], key + ": null,",
			key + ": \"caf\xe9\",", key + `: "\ud800",`,
		} {
			changed := slices.Clone(lines)
			changed[at] = damaged
			if run(changed) == nil {
				t.Errorf("line %d was accepted as %q", at+1, damaged)
			}
		}
	}
}

func TestAWholePreview(t *testing.T) {
	path := fileOf(t, `{
		"services": [{"name": "db", "workers": 1, "work_ms": 30, "queue_limit": 1}],
		"clients": [{"name": "users", "per_second": 100, "from_ms": 500, "until_ms": 530,
			"call": {"service": "db", "timeout_ms": 40}}]
	}`)
	const want = `time  requests that succeeded    db in  queue
0s    (no requests)              0      0
0.5s  ######..............  33%  3      0

client  requests  succeeded  failed  timed out
users   3         1          1       1

service  attempts  rejected  dropped  late replies  useful ms  wasted ms
db       3         1         0        1             30         30

path        load   attempts  retries
users > db  1.00x  3         0
`
	if stdout, stderr, status := execute(t, "-interval", "500", path); stdout != want || stderr != "" || status != 0 {
		t.Errorf("exited with %d and %q, and printed:\n%s", status, stderr, stdout)
	}
}

func TestItNeedsOneFileThatExists(t *testing.T) {
	expectFailure(t, 2, "usage: preview ")
	expectFailure(t, 2, "usage: preview ", storm, storm)
	expectFailure(t, 1, "no such file", "missing.json")
}

func TestTheBudgetFlagNeedsANumberInRange(t *testing.T) {
	expectFailure(t, 2, `invalid value "x" for flag -budget`, "-budget", "x", storm)
	expectFailure(t, 1, `retry_budget.percent": must be 0 to 1000000000`, "-budget", "-1", storm)
}

func TestTheBudgetFlagDoesntRemoveABudgetFromAServiceThatMakesNoCalls(t *testing.T) {
	path := stormWith(t, func(s *retrystorm.Scenario) {
		s.Services[2].RetryBudget = &retrystorm.RetryBudget{Percent: 10, Burst: 10}
	})
	expectFailure(t, 1, `the service "db" has a retry budget but makes no calls`, "-budget", "10", path)
}
