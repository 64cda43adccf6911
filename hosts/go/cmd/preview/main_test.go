package main

import (
	"os"
	"os/exec"
	"path/filepath"
	"strings"
	"testing"

	"retrystorm"
)

const storm = "../../../../examples/storm.json"

// The example's fault lasts from 10 s to 12 s.
func TestStormSustainsItselfUnlessRetriesHaveABudget(t *testing.T) {
	for _, c := range []struct {
		budgetPercent int64
		lastInterval  string
		worstPath     string
	}{
		{0, "38s .................... 0%", "path load attempts retries users > api > db 4.74x"},
		{10, "38s #################### 100%", "path load attempts retries users > api > db 1.05x"},
	} {
		var out strings.Builder
		if err := preview(&out, storm, c.budgetPercent, retrystorm.Options{IntervalMs: 2000}); err != nil {
			t.Fatal(err)
		}
		words := strings.Join(strings.Fields(out.String()), " ")
		for _, want := range []string{" 8s #################### 100%", "12s .................... 0%", c.lastInterval, c.worstPath} {
			if !strings.Contains(words, want) {
				t.Errorf("no %q in:\n%s", want, out.String())
			}
		}
	}
}

func TestBadFilesAreRefused(t *testing.T) {
	for contents, want := range map[string]string{
		`{"service": []}`:                `unknown field "service"`,
		`{} {}`:                          "there's more after the scenario",
		`{"services": [{"workers": 1}]}`: `"services[0].name": can't be empty`,
	} {
		path := filepath.Join(t.TempDir(), "bad.json")
		if err := os.WriteFile(path, []byte(contents), 0o600); err != nil {
			t.Fatal(err)
		}
		var out strings.Builder
		err := preview(&out, path, 0, retrystorm.Options{})
		if err == nil || !strings.Contains(err.Error(), want) || out.Len() != 0 {
			t.Errorf("%s gave %v, want %s", contents, err, want)
		}
	}
}

// command runs the built command, so that its flags are tested too, and returns what it printed.
func command(t *testing.T, args ...string) string {
	t.Helper()
	out, err := exec.Command("go", append([]string{"run", "."}, args...)...).Output()
	if err != nil {
		t.Fatal(err)
	}
	return strings.Join(strings.Fields(string(out)), " ")
}

func TestABudgetOfZeroPercentIsStillABudget(t *testing.T) {
	// Only the burst of 10 is left.
	words := command(t, "-budget", "0", storm)
	_, paths, _ := strings.Cut(words, "path load attempts retries ")
	if want := "users > api > db 1.00x 20020 10 "; !strings.HasPrefix(paths, want) {
		t.Errorf("got %q, want %q first", paths, want)
	}
}
