package main

import (
	"fmt"
	"strings"
	"testing"

	"retrystorm"
)

// stormWithBudgets returns a file that has the example, with this budget on users and on api.
func stormWithBudgets(t *testing.T, budget retrystorm.RetryBudget) string {
	t.Helper()
	return stormWith(t, func(s *retrystorm.Scenario) {
		s.Clients[0].RetryBudget, s.Services[0].RetryBudget = &budget, &budget
	})
}

// The example's fault lasts from 10 s to 12 s.
func TestStormSustainsItselfUnlessRetriesHaveABudget(t *testing.T) {
	for _, c := range []struct{ flags, lastInterval, worstPath string }{
		{"", "38s .................... 0%", "path load attempts retries users > api > db 4.74x"},
		{"-budget 10", "38s #################### 100%", "path load attempts retries users > api > db 1.05x"},
	} {
		words := command(t, append(strings.Fields(c.flags), storm)...)
		for _, want := range []string{" 8s #################### 100%", "12s .................... 0%", c.lastInterval, c.worstPath} {
			if !strings.Contains(words, want) {
				t.Errorf("no %q in:\n%s", want, words)
			}
		}
	}
}

func TestABudgetOfZeroPercentIsStillABudget(t *testing.T) {
	// Only the burst of 10 is left.
	words := command(t, "-budget", "0", storm)
	_, paths, _ := strings.Cut(words, "path load attempts retries ")
	if want := "users > api > db 1.00x 20020 10 "; !strings.HasPrefix(paths, want) {
		t.Errorf("got %q, want %q first", paths, want)
	}
}

func TestABudgetWithABurstOrNoPercentageKeepsItsNumbers(t *testing.T) {
	for budget, want := range map[retrystorm.RetryBudget]int{
		{Percent: 0, Burst: 0}:   18_249,
		{Percent: 0, Burst: 5}:   18_237,
		{Percent: 10, Burst: 1}:  17_117,
		{Percent: 100, Burst: 1}: 5048,
	} {
		if got := numberAfter(t, " users 20000", command(t, stormWithBudgets(t, budget))); got != want {
			t.Errorf("with %+v, %d succeeded", budget, got)
		}
	}
}

func TestAPercentageNeedsABurst(t *testing.T) {
	const message = `the retry budget of %q has a burst of 0, so it allows no retries: ` +
		"a percentage needs a burst of at least 1"
	for _, percent := range []int64{1, 100} {
		budget := &retrystorm.RetryBudget{Percent: percent}
		for _, perSecond := range []int64{500, 0} {
			path := stormWith(t, func(s *retrystorm.Scenario) {
				s.Clients[0].RetryBudget, s.Clients[0].PerSecond = budget, perSecond
			})
			expectRefusal(t, path, fmt.Sprintf(message, "users"))
		}
		path := stormWith(t, func(s *retrystorm.Scenario) { s.Services[0].RetryBudget = budget })
		expectRefusal(t, path, fmt.Sprintf(message, "api"))
	}
}

func TestTheBudgetFlagDoesWhatBudgetsInTheFileWould(t *testing.T) {
	for _, percent := range []int64{0, 1, 10, 100, 1_000_000_000} {
		path := stormWithBudgets(t, retrystorm.RetryBudget{Percent: percent, Burst: 10})
		if command(t, "-budget", fmt.Sprint(percent), storm) != command(t, path) {
			t.Errorf("-budget %d gave another preview", percent)
		}
	}
}

func TestTheBudgetFlagReplacesAPercentageWithNoBurst(t *testing.T) {
	path := stormWithBudgets(t, retrystorm.RetryBudget{Percent: 100})
	expectFailure(t, 1, "a percentage needs a burst", path)
	if command(t, "-budget", "10", path) != command(t, "-budget", "10", storm) {
		t.Error("-budget 10 gave another preview")
	}
}

func TestTheBudgetFlagLeavesOutServicesThatMakeNoCalls(t *testing.T) {
	words := command(t, "-budget", "10", storm)
	for _, want := range []string{" users 20000 16986 ", "path load attempts retries users > api > db 1.05x 21006 "} {
		if !strings.Contains(words, want) {
			t.Errorf("no %q in:\n%s", want, words)
		}
	}
}

func TestTheBudgetFlagDoesntRemoveABudgetFromAServiceThatMakesNoCalls(t *testing.T) {
	path := stormWith(t, func(s *retrystorm.Scenario) {
		s.Services[2].RetryBudget = &retrystorm.RetryBudget{Percent: 10, Burst: 10}
	})
	expectFailure(t, 1, `the service "db" has a retry budget but makes no calls`, "-budget", "10", path)
}

func TestTheBudgetFlagNeedsANumberInRange(t *testing.T) {
	expectFailure(t, 2, `invalid value "x" for flag -budget`, "-budget", "x", storm)
	expectFailure(t, 1, `retry_budget.percent": must be 0 to 1000000000`, "-budget", "-1", storm)
}
