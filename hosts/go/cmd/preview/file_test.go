package main

import (
	"fmt"
	"io"
	"regexp"
	"slices"
	"strings"
	"testing"

	"retrystorm"
)

// The second request finds db busy from 10 ms to 100 ms.
func TestRetryAfterIsReadFromTheFile(t *testing.T) {
	const scenario = `{
		"services": [{"name": "db", "workers": 1, "work_ms": 100, %s}],
		"clients": [{"name": "users", "per_second": 100, "until_ms": 20,
			"call": {"service": "db", "timeout_ms": 130, "max_attempts": 3, "backoff_ms": 20}}]
	}`
	for _, c := range []struct{ flags, settings, client, service string }{
		{"", `"queue_limit": 0, "retry_after_ms": 0`, " users 2 1 1 0 ", " db 4 3 0 "},
		{"", `"queue_limit": 0, "retry_after_ms": 89`, " users 2 2 0 0 ", " db 4 2 0 "},
		{"", `"queue_limit": 0, "retry_after_ms": 90`, " users 2 2 0 0 ", " db 3 1 0 "},
		// This would be refused without the flag, which lets db drop attempts.
		{"-deadlines 100", `"retry_after_ms": 90`, " users 2 2 0 0 ", " db 3 0 1 "},
	} {
		words := command(t, append(strings.Fields(c.flags), fileOf(t, fmt.Sprintf(scenario, c.settings)))...)
		if !strings.Contains(words, c.client) || !strings.Contains(words, c.service) {
			t.Errorf("%s gave:\n%s", c.settings, words)
		}
	}
}

func TestBadFilesAreRefused(t *testing.T) {
	for contents, want := range map[string]string{
		`{"service": []}`:                "service isn't allowed here. Did you mean services?",
		`{} {}`:                          "has a syntax error at byte 3",
		`{"services": [{"workers": 1}]}`: `"services[0].name": is needed`,
		`{"services": [{"name": "", "workers": 1}]}`: `"services[0].name": can't be empty`,
	} {
		expectFailure(t, 1, want, fileOf(t, contents))
	}
}

func TestJitterNeedsABackoff(t *testing.T) {
	path := stormWith(t, func(s *retrystorm.Scenario) { s.Services[0].Calls[1].BackoffMs = 0 })
	expectRefusal(t, path, `the call from "api" to "db" has no backoff: jitter needs backoff_ms`)
}

func TestAFaultWithNoEndIsntIgnored(t *testing.T) {
	path := fileOf(t, `{
		"services": [{"name": "db", "workers": 1}],
		"clients": [{"name": "users", "per_second": 10, "until_ms": 1000, "call": {"service": "db", "timeout_ms": 50}}],
		"faults": [{"service": "db", "error_percent": 100}]
	}`)
	expectFailure(t, 1, "until_ms", path)
}

// Whatever Go's own reader would fill in, drop or change, the preview wouldn't be of the file.
func TestASettingThatsMissingRepeatedOrUnreadableIsRefused(t *testing.T) {
	// It has just the settings that have no default, and each number or name is on a line by itself.
	const least = `{"services": [{
		"name": "db",
		"workers": 1,
		}], "clients": [{
		"name": "users",
		"per_second": 10,
		"until_ms": 1000,
		"retry_budget": {
		"percent": 10,
		"burst": 5,
		}, "call": {
		"service": "db",
		"timeout_ms": 50,
		}}], "faults": [{
		"service": "db",
		"until_ms": 500,
		}]}`
	lastComma := regexp.MustCompile(`,\s*}`)
	run := func(lines []string) error {
		contents := lastComma.ReplaceAllString(strings.Join(lines, "\n"), "}")
		return preview(io.Discard, arguments{path: fileOf(t, contents)})
	}
	lines := strings.Split(least, "\n")
	if err := run(lines); err != nil {
		t.Fatal(err)
	}
	for at, line := range lines {
		if !strings.HasSuffix(line, ",") {
			continue
		}
		key, _, _ := strings.Cut(line, ":")
		for _, damaged := range []string{
			"", line + line, strings.ToUpper(key) + line[len(key):], key + ": null,",
			key + ": \"caf\xe9\",", key + `: "\ud800",`,
		} {
			changed := slices.Clone(lines)
			changed[at] = damaged
			if run(changed) == nil {
				t.Errorf("line %d was accepted as %q", at+1, damaged)
			}
		}
	}
}
