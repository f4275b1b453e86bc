package main

import (
	"errors"
	"os"
	"path/filepath"
	"strings"
	"testing"
)

const (
	vocabulary = "../../../../examples/skirmish.json"
	cards      = "../../../../examples/cards.json"
)

func expectRun(t *testing.T, args []string, wantStatus int, wantStdout, wantStderr string) {
	t.Helper()
	var stdout, stderr strings.Builder
	status := run(args, &stdout, &stderr)
	if status != wantStatus || stdout.String() != wantStdout || stderr.String() != wantStderr {
		t.Errorf("%v exited with %d\nstdout:\n%sstderr:\n%s", args, status, &stdout, &stderr)
	}
}

func saved(t *testing.T, contents string) string {
	path := filepath.Join(t.TempDir(), "input.json")
	if err := os.WriteFile(path, []byte(contents), 0o600); err != nil {
		t.Fatal(err)
	}
	return path
}

func TestExampleCards(t *testing.T) {
	expectRun(t, []string{vocabulary, cards}, 1, `Field Medic: full
  | When this enters, discard a card to
  | move an ally, then heal that ally.
Medic Token: compact
  | Enter: Discard 1 card →
  | move 1 ally; heal it.
Turncoat: refused: "it" could mean "an ally" (write "that ally") or "an enemy" (write "that enemy")
  1. Swap an ally with an enemy, then heal that ally.
  2. Swap an ally with an enemy, then heal that enemy.
War Chest: refused: even the compact wording needs 4 lines, and the box has 2
  Dawn: If you have 3+ gold, may pay 2 gold & exhaust this → gain 1 VP.
`, "")
}

func TestBlankCardIsNotMissingText(t *testing.T) {
	expectRun(t, []string{vocabulary, saved(t, `[{"name": "Bear", "text": "", "art": "bear.png"}]`)},
		0, "Bear: full\n", "")
	expectRun(t, []string{vocabulary, saved(t, `[{"name": "Bear", "txt": "Pass."}]`)},
		1, "Bear: refused: it has no \"text\" field\n", "")
}

func TestBadInput(t *testing.T) {
	expectRun(t, nil, 2, "", "usage: cardproof VOCABULARY.json CARDS.json\n")
	expectRun(t, []string{vocabulary, "absent.json"}, 2, "", "cardproof: open absent.json: no such file or directory\n")

	path := saved(t, `{"verbs": [{"name": "pass"}, {"name": "pass"}]}`)
	expectRun(t, []string{path, cards}, 2, "", "cardproof: "+path+": invalid vocabulary: \"pass\" has two meanings\n")
}

type fullDisk struct{}

func (fullDisk) Write([]byte) (int, error) { return 0, errors.New("no space left") }

func TestLostOutputIsReported(t *testing.T) {
	var stderr strings.Builder
	status := run([]string{vocabulary, saved(t, `[{"name": "Bear", "text": ""}]`)}, fullDisk{}, &stderr)
	if status != 2 || stderr.String() != "cardproof: no space left\n" {
		t.Errorf("exited with %d\nstderr:\n%s", status, &stderr)
	}
}
