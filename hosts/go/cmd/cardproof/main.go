// Cardproof prints each card of a card database in house wording, or says why it can't be printed.
// It exits with 1 if any card was refused, and with 2 if it couldn't run.
package main

import (
	"bufio"
	"encoding/json"
	"errors"
	"fmt"
	"io"
	"os"

	"cardrules"
)

// entry is one card in the database. Its other fields, such as artwork, are ignored.
type entry struct {
	Name string
	Text *string // This is a pointer so that a misspelled field isn't taken for a blank card.
	Box  cardrules.TextBox
}

func main() { os.Exit(run(os.Args[1:], os.Stdout, os.Stderr)) }

func run(args []string, stdout, stderr io.Writer) int {
	if len(args) != 2 {
		fmt.Fprintln(stderr, "usage: cardproof VOCABULARY.json CARDS.json")
		return 2
	}
	game, entries, err := load(args[0], args[1])
	if err != nil {
		fmt.Fprintln(stderr, "cardproof:", err)
		return 2
	}

	out := bufio.NewWriter(stdout) // This keeps its first error for Flush.
	status := 0
	for _, entry := range entries {
		layout, err := entry.layOut(game)
		if err != nil {
			printRefusal(out, entry.Name, err)
			status = 1
		} else {
			printLayout(out, entry.Name, layout)
		}
	}
	if err := out.Flush(); err != nil {
		fmt.Fprintln(stderr, "cardproof:", err)
		return 2
	}
	return status
}

func load(vocabularyPath, cardsPath string) (*cardrules.Vocabulary, []entry, error) {
	vocabulary, err := os.ReadFile(vocabularyPath)
	if err != nil {
		return nil, nil, err
	}
	game, err := cardrules.Load(vocabulary)
	if err != nil {
		return nil, nil, fmt.Errorf("%s: %w", vocabularyPath, err)
	}

	cards, err := os.ReadFile(cardsPath)
	if err != nil {
		return nil, nil, err
	}
	var entries []entry
	if err := json.Unmarshal(cards, &entries); err != nil {
		return nil, nil, fmt.Errorf("%s: %w", cardsPath, err)
	}
	return game, entries, nil
}

func (e entry) layOut(game *cardrules.Vocabulary) (cardrules.Layout, error) {
	if e.Text == nil {
		return cardrules.Layout{}, errors.New(`it has no "text" field`)
	}
	card, err := game.Parse(*e.Text)
	if err != nil {
		return cardrules.Layout{}, err
	}
	return game.Fit(card, e.Box)
}

func printLayout(out io.Writer, name string, layout cardrules.Layout) {
	fmt.Fprintf(out, "%s: %s\n", name, layout.Style)
	for _, paragraph := range layout.Paragraphs {
		for _, line := range paragraph {
			fmt.Fprintf(out, "  | %s\n", line)
		}
	}
}

func printRefusal(out io.Writer, name string, err error) {
	fmt.Fprintf(out, "%s: refused: %v\n", name, err)

	var ambiguous *cardrules.AmbiguousError
	var tooLarge *cardrules.FitError
	switch {
	case errors.As(err, &ambiguous):
		for index, reading := range ambiguous.Readings {
			fmt.Fprintf(out, "  %d. %s\n", index+1, reading.Text)
		}
	case errors.As(err, &tooLarge):
		fmt.Fprintf(out, "  %s\n", tooLarge.Text)
	}
}
