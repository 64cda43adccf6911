package main

import (
	"encoding/json"
	"errors"
	"log"
	"os"
	"os/exec"
	"path/filepath"
	"regexp"
	"strconv"
	"strings"
	"testing"

	"retrystorm"
)

const storm = "../../../../examples/storm.json"

// The tests run the built command, since `go run` would hide its exit status.
var program string

func TestMain(m *testing.M) {
	folder, err := os.MkdirTemp("", "preview")
	if err != nil {
		log.Fatal(err)
	}
	defer os.RemoveAll(folder)
	program = filepath.Join(folder, "preview")
	if out, err := exec.Command("go", "build", "-o", program, ".").CombinedOutput(); err != nil {
		log.Panicf("%v\n%s", err, out)
	}
	m.Run()
}

func fileOf(t *testing.T, contents string) string {
	t.Helper()
	path := filepath.Join(t.TempDir(), "scenario.json")
	if err := os.WriteFile(path, []byte(contents), 0o600); err != nil {
		t.Fatal(err)
	}
	return path
}

// stormWith returns a file that has the example, with a change.
func stormWith(t *testing.T, change edit) string {
	t.Helper()
	scenario, err := load(storm)
	if err != nil {
		t.Fatal(err)
	}
	change(&scenario)
	data, err := json.Marshal(scenario)
	if err != nil {
		t.Fatal(err)
	}
	return fileOf(t, string(data))
}

// execute runs the command, and returns just what it printed and how it exited.
func execute(t *testing.T, args ...string) (stdout, stderr string, status int) {
	t.Helper()
	var out, complaints strings.Builder
	process := exec.Command(program, args...)
	process.Stdout, process.Stderr = &out, &complaints
	if err := process.Run(); process.ProcessState == nil {
		t.Fatal(err)
	}
	return out.String(), complaints.String(), process.ProcessState.ExitCode()
}

// command runs a command that has to succeed, and returns its words with one space between them.
func command(t *testing.T, args ...string) string {
	t.Helper()
	stdout, stderr, status := execute(t, args...)
	if status != 0 {
		t.Fatalf("%q exited with %d: %s", args, status, stderr)
	}
	return strings.Join(strings.Fields(stdout), " ")
}

// expectFailure runs a command that has to exit with this status, say this, and print no report.
func expectFailure(t *testing.T, wantStatus int, message string, args ...string) {
	t.Helper()
	stdout, stderr, status := execute(t, args...)
	if status != wantStatus || !strings.Contains(stderr, message) || stdout != "" {
		t.Errorf("%q exited with %d, %q and %d bytes of report, want %d and %q",
			args, status, stderr, len(stdout), wantStatus, message)
	}
}

func expectRefusal(t *testing.T, path, message string) {
	t.Helper()
	var out strings.Builder
	err := preview(&out, arguments{path: path})
	if !errors.Is(err, retrystorm.ErrInvalidScenario) || err.Error() != "invalid scenario: "+message || out.Len() != 0 {
		t.Errorf("got %v and %d bytes of report, want %s", err, out.Len(), message)
	}
}

// numberAfter returns the number that follows a pattern in what the command printed.
func numberAfter(t *testing.T, pattern, words string) int {
	t.Helper()
	match := regexp.MustCompile(pattern + ` (\d+)`).FindStringSubmatch(words)
	if match == nil {
		t.Fatalf("no %q in:\n%s", pattern, words)
	}
	number, err := strconv.Atoi(match[1])
	if err != nil {
		t.Fatal(err)
	}
	return number
}
