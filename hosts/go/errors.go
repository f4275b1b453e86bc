package cardrules

import (
	"encoding/json"
	"fmt"
)

// Span is text[Start:End], in the text that was given to Parse.
type Span struct{ Start, End int }

// VocabularyError reports a vocabulary that is malformed, or whose terms could be confused.
type VocabularyError struct{ Message string }

// UnreadableError reports text that isn't understood.
type UnreadableError struct {
	Message string
	Span    Span
}

// AmbiguousError reports a pronoun that could mean two or more earlier targets.
type AmbiguousError struct {
	Message  string
	Span     Span
	Readings []Reading
}

// Reading is one thing that an ambiguous pronoun could mean. If that's a place such as "the top card
// of your deck", nothing may point back at it, so Text is refused too, and Phrase may be just "it".
type Reading struct {
	Target Span   // where that thing first appears
	Phrase string // words that can only mean it, such as "that ally"
	Text   string // the whole text, with Phrase in the pronoun's place
}

// RecordError reports a Card that Parse couldn't have returned with this vocabulary.
type RecordError struct{ Message string }

// FitError reports a card whose compact wording is still too large for its box.
type FitError struct {
	Message     string
	Text        string // the whole compact wording
	LinesNeeded int    `json:"lines_needed"`
	WidestLine  int    `json:"widest_line"`
}

func (e *VocabularyError) Error() string { return "invalid vocabulary: " + e.Message }
func (e *UnreadableError) Error() string { return e.Message }
func (e *AmbiguousError) Error() string  { return e.Message }
func (e *RecordError) Error() string     { return "invalid record: " + e.Message }
func (e *FitError) Error() string        { return e.Message }

// decodeProblem turns the JSON of one of the library's refusals into an error.
func decodeProblem(source string) error {
	var header struct{ Type string }
	if err := json.Unmarshal([]byte(source), &header); err != nil {
		return err
	}

	var problem error
	switch header.Type {
	case "invalid_vocabulary":
		problem = new(VocabularyError)
	case "unreadable":
		problem = new(UnreadableError)
	case "ambiguous":
		problem = new(AmbiguousError)
	case "invalid_record":
		problem = new(RecordError)
	case "does_not_fit":
		problem = new(FitError)
	default:
		return fmt.Errorf("cardrules: unknown problem %s", source)
	}
	if err := json.Unmarshal([]byte(source), problem); err != nil {
		return err
	}
	return problem
}
