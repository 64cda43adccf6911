package retrystorm

import (
	"encoding/json"
	"fmt"
	"os"
	"os/exec"
	"path/filepath"
	"regexp"
	"slices"
	"strings"
	"testing"
)

// These tests run README.md's own code, as a backend would.

func readmeExample(t *testing.T, index int) string {
	t.Helper()
	readme, err := os.ReadFile("../../README.md")
	if err != nil {
		t.Fatal(err)
	}
	examples := regexp.MustCompile("(?s)```go\n(.*?)```").FindAllSubmatch(readme, -1)
	if index >= len(examples) {
		t.Fatalf("README.md has no example %d", index+1)
	}
	return string(examples[index][1])
}

// run runs a command in a folder, and returns what it printed.
func run(t *testing.T, folder, name string, args ...string) string {
	t.Helper()
	command := exec.Command(name, args...)
	command.Dir, command.Env = folder, append(os.Environ(), "GOFLAGS=", "GOPROXY=off", "GOWORK=off")
	var complaints strings.Builder
	command.Stderr = &complaints
	out, err := command.Output()
	if err != nil {
		t.Fatalf("%s: %v\n%s", command, err, &complaints)
	}
	return string(out)
}

// backend puts a program in a module of its own, which requires the package in this folder.
func backend(t *testing.T, program, packageFolder string) (folder string) {
	t.Helper()
	folder = t.TempDir()
	packageFolder, err := filepath.Abs(packageFolder)
	if err == nil {
		err = os.WriteFile(filepath.Join(folder, "main.go"), []byte(program), 0o600)
	}
	if err != nil {
		t.Fatal(err)
	}
	run(t, folder, "go", "mod", "init", "backend")
	run(t, folder, "go", "mod", "edit", "-require=retrystorm@v0.0.0", "-replace=retrystorm="+packageFolder)
	return folder
}

func TestTheFirstExamplePrintsTheSameFromAVendoredCopyAlone(t *testing.T) {
	const want = "{Total:1000 Succeeded:200 Failed:0 TimedOut:800}\n25200 ms wasted\n[users db] 2.6\n"
	original := filepath.Join(t.TempDir(), "retrystorm")
	run(t, ".", "cp", "-R", ".", original)
	folder := backend(t, readmeExample(t, 0), original)
	expect(t, run(t, folder, "go", "run", "."), want)

	run(t, folder, "go", "mod", "vendor")
	if err := os.RemoveAll(original); err != nil {
		t.Fatal(err)
	}
	expect(t, run(t, folder, "go", "run", "."), want)
}

// A build needs only some of them, but a release also has notices that must be shipped with it.
func TestAVendoredCopyHasEveryFileOfTheLibrary(t *testing.T) {
	folder := backend(t, readmeExample(t, 0), ".")
	run(t, folder, "go", "mod", "vendor")
	files, err := os.ReadDir("native")
	if err != nil {
		t.Fatal(err)
	}
	for _, file := range files {
		if _, err := os.Stat(filepath.Join(folder, "vendor/retrystorm/native", file.Name())); err != nil {
			t.Error(file.Name(), "wasn't vendored")
		}
	}
}

// The storm example, with a fault that only just can start an outage.
func stormAtTheTippingPoint(t *testing.T) Scenario {
	t.Helper()
	scenario := storm(t)
	scenario.Faults[0].DelayMs = 10
	return scenario
}

func TestTheSecondExampleFindsTheOutagesThatOneRunMisses(t *testing.T) {
	path := filepath.Join(t.TempDir(), "scenario.json")
	data, err := json.Marshal(stormAtTheTippingPoint(t))
	if err == nil {
		err = os.WriteFile(path, data, 0o600)
	}
	if err != nil {
		t.Fatal(err)
	}
	printed := run(t, backend(t, readmeExample(t, 1), "."), "go", "run", ".", path)

	var safeSeeds, outages []int
	for _, line := range strings.Split(strings.TrimSpace(printed), "\n") {
		var seed, succeeded int
		if _, err := fmt.Sscanf(line, "seed %d: %d of 20000 succeeded", &seed, &succeeded); err != nil {
			t.Fatalf("%q: %v", line, err)
		}
		if succeeded == 20_000 {
			safeSeeds = append(safeSeeds, seed)
		} else {
			outages = append(outages, succeeded)
		}
	}
	expect(t, safeSeeds, []int{1, 3, 6, 10, 11, 12, 17, 18})
	expect(t, []int{len(outages), slices.Min(outages), slices.Max(outages)}, []int{12, 5421, 6184})
}

// Saved previews have to keep their numbers, so this stays as it is.
func TestAServiceThatNobodyCallsChangesTheDraw(t *testing.T) {
	scenario := stormAtTheTippingPoint(t)
	expect(t, simulate(t, scenario).Clients[0].Requests.Succeeded, 20_000)
	scenario.Services = append(scenario.Services, Service{Name: "idle", Workers: 1})
	expect(t, simulate(t, scenario).Clients[0].Requests.Succeeded, 5601)
}
