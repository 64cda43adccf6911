package retrystorm

import (
	"os"
	"os/exec"
	"path/filepath"
	"regexp"
	"strings"
	"testing"
)

// These tests run README.md's own code, as a backend would.

func readmeExample(t *testing.T, index int) string {
	t.Helper()
	readme, err := os.ReadFile("../../README.md")
	if err != nil {
		t.Fatal(err)
	}
	examples := regexp.MustCompile("(?s)```go\n(.*?)```").FindAllSubmatch(readme, -1)
	if index >= len(examples) {
		t.Fatalf("README.md has no example %d", index+1)
	}
	return string(examples[index][1])
}

// run runs a command in a folder, and returns what it printed.
func run(t *testing.T, folder, name string, args ...string) string {
	t.Helper()
	command := exec.Command(name, args...)
	command.Dir, command.Env = folder, append(os.Environ(), "GOFLAGS=", "GOPROXY=off", "GOWORK=off")
	var complaints strings.Builder
	command.Stderr = &complaints
	out, err := command.Output()
	if err != nil {
		t.Fatalf("%s: %v\n%s", command, err, &complaints)
	}
	return string(out)
}

// backend puts a program in a module of its own, which requires the package in this folder.
func backend(t *testing.T, program, packageFolder string) (folder string) {
	t.Helper()
	folder = t.TempDir()
	packageFolder, err := filepath.Abs(packageFolder)
	if err == nil {
		err = os.WriteFile(filepath.Join(folder, "main.go"), []byte(program), 0o600)
	}
	if err != nil {
		t.Fatal(err)
	}
	run(t, folder, "go", "mod", "init", "backend")
	run(t, folder, "go", "mod", "edit", "-require=retrystorm@v0.0.0", "-replace=retrystorm="+packageFolder)
	return folder
}

func TestTheFirstExamplePrintsTheSameFromAVendoredCopyAlone(t *testing.T) {
	const want = "{Total:1000 Succeeded:200 Failed:0 TimedOut:800}\n25200 ms wasted\n[users db] 2.6\n"
	original := filepath.Join(t.TempDir(), "retrystorm")
	run(t, ".", "cp", "-R", ".", original)
	folder := backend(t, readmeExample(t, 0), original)
	expect(t, run(t, folder, "go", "run", "."), want)

	run(t, folder, "go", "mod", "vendor")
	if err := os.RemoveAll(original); err != nil {
		t.Fatal(err)
	}
	expect(t, run(t, folder, "go", "run", "."), want)
}

// A build needs only some of them, but a release also has notices that must be shipped with it.
func TestAVendoredCopyHasEveryFileOfTheLibrary(t *testing.T) {
	folder := backend(t, readmeExample(t, 0), ".")
	run(t, folder, "go", "mod", "vendor")
	files, err := os.ReadDir("native")
	if err != nil {
		t.Fatal(err)
	}
	for _, file := range files {
		if _, err := os.Stat(filepath.Join(folder, "vendor/retrystorm/native", file.Name())); err != nil {
			t.Error(file.Name(), "wasn't vendored")
		}
	}
}
