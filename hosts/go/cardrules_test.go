package cardrules

import (
	"encoding/json"
	"errors"
	"fmt"
	"os"
	"reflect"
	"runtime"
	"strings"
	"sync"
	"testing"
)

const medic = "When this enters, discard a card to move an ally, then heal it"

func must[T any](value T, err error) T {
	if err != nil {
		panic(err)
	}
	return value
}

func skirmishJSON() []byte { return must(os.ReadFile("../../examples/skirmish.json")) }

func skirmish() *Vocabulary { return must(Load(skirmishJSON())) }

func expect[T any](t *testing.T, got, want T) {
	t.Helper()
	if !reflect.DeepEqual(got, want) {
		t.Errorf("got %+v, want %+v", got, want)
	}
}

func expectError[E error](t *testing.T, err error) E {
	t.Helper()
	var typed E
	if !errors.As(err, &typed) {
		t.Fatalf("got the error %v, want a %T", err, typed)
	}
	return typed
}

func TestParseGivesNestedRecords(t *testing.T) {
	one := Amount{Type: "exactly", Count: 1}
	want := Card{Abilities: []Ability{{
		Trigger: &Trigger{Type: "event", Name: "enters", Subject: &Target{Type: "this"}},
		Clauses: []Clause{{
			Costs: []Action{
				{Verb: "discard", Object: &Target{Type: "chosen", ID: 1, Quantity: one, Things: Things{Noun: "card"}}},
			},
			Effects: []Action{
				{Verb: "move", Object: &Target{Type: "chosen", ID: 2, Quantity: one, Things: Things{Noun: "ally"}}},
				{Verb: "heal", Object: &Target{Type: "earlier", ID: 2}},
			},
		}},
	}}}

	// JSON doesn't tell a nil list from an empty one.
	got := must(skirmish().Parse(medic))
	expect(t, string(must(json.Marshal(got))), string(must(json.Marshal(want))))
}

// Between them, these use every field of the record, so one that Go lost would change the wording.
func TestBothWordingsReadBack(t *testing.T) {
	game := skirmish()
	for _, full := range []string{
		"",
		"At the start of your turn, if you control no other wounded allies, you may pay 2 gold to pass.",
		"When another ally enters, if that ally is not wounded, return that ally to your hand.\nHeal each unit.",
		"If you have 9223372036854775807 or less gold, deal 1 damage to up to two adjacent enemies.",
		"If this is wounded, draw a card or pass. Otherwise, heal an ally, then ready that ally.",
		"You may pass. If you don't, choose one: heal an ally, then ready that ally; or draw a card.",
	} {
		card := must(game.Parse(full))
		expect(t, must(game.Write(card, Full)), full)
		expect(t, must(game.Parse(must(game.Write(card, Compact)))), card)
	}
}

func TestBranchesCanBeBuiltByHand(t *testing.T) {
	game := skirmish()
	ally := Target{Type: "chosen", ID: 1, Quantity: Amount{Type: "exactly", Count: 1}, Things: Things{Noun: "ally"}}
	clause := Clause{
		IsOptional: true,
		Choice: &Choice{Options: []Option{
			{Effects: []Action{{Verb: "heal", Object: &ally}}},
			{Effects: []Action{{Verb: "pass"}}},
		}},
		Otherwise: &Outcome{Effects: []Action{{Verb: "ready", Object: &Target{Type: "this"}}}},
	}
	card := Card{Abilities: []Ability{{Clauses: []Clause{clause}}}}
	expect(t, must(game.Write(card, Full)), "You may heal an ally or pass. If you don't, ready this.")

	clause.Otherwise.Effects[0].Object = &Target{Type: "earlier", ID: 1}
	_, err := game.Write(card, Full)
	expectError[*RecordError](t, err)
}

func TestBranchesAreStoredAsJSON(t *testing.T) {
	const stored = `{"abilities":[{"clauses":[{"is_optional":true,"choice":{"options":[` +
		`{"effects":[{"verb":"pass"}]},{"effects":[{"verb":"heal","object":{"type":"this"}}]}]},` +
		`"otherwise":{"effects":[{"verb":"pass"}]}}]}]}`
	game := skirmish()
	parsed := must(game.Parse("You may pass or heal this. If you don't, pass"))
	expect(t, string(must(json.Marshal(parsed))), stored)

	var card Card
	expect(t, json.Unmarshal([]byte(stored), &card), nil)
	expect(t, must(game.Write(card, Full)), "You may pass or heal this. If you don't, pass.")
}

func TestAmbiguousPronounHasBothReadings(t *testing.T) {
	_, err := skirmish().Parse("Swap an ally with a foe, then heal it")
	ambiguous := expectError[*AmbiguousError](t, err)
	expect(t, ambiguous.Span, Span{35, 37})
	expect(t, ambiguous.Readings, []Reading{
		{Span{5, 12}, "that ally", "Swap an ally with a foe, then heal that ally"},
		{Span{18, 23}, "that enemy", "Swap an ally with a foe, then heal that enemy"},
	})
}

func TestUnreadableTextIsPointedAt(t *testing.T) {
	text := "Pay 1 gold → juggle"
	_, err := skirmish().Parse(text)
	span := expectError[*UnreadableError](t, err).Span
	expect(t, text[span.Start:span.End], "juggle")
}

func TestTextThatWouldPrintADifferentCardIsRefused(t *testing.T) {
	type term = map[string]any
	const topCard = "the top card of your deck"
	var terms map[string][]term
	if err := json.Unmarshal(skirmishJSON(), &terms); err != nil {
		t.Fatal(err)
	}
	terms["events"] = append(terms["events"], term{"name": "attacks an enemy", "subjects": []string{"this"}})
	terms["places"] = append(terms["places"], term{"name": topCard})
	for _, verb := range terms["verbs"] {
		if verb["name"] == "discard" {
			verb["objects"] = append(verb["objects"].([]any), topCard)
		}
	}
	game := must(Load(must(json.Marshal(terms))))

	for text, words := range map[string]string{
		"When this attacks an enemy, destroy it":                            "it",
		"You may discard a card. If you do discard a card, draw two cards":  "do",
		"Choose up to two enemies. Deal 2 damage to each target enemy":      "target",
		"Discard the top card of your deck, then discard that card":         "that card",
		"Destroy an ally unless you control another ally":                   "unless you control another ally",
		"Choose an ally. If it is wounded, heal it. Move the wounded ally.": "the wounded ally",
	} {
		_, err := game.Parse(text)
		span := expectError[*UnreadableError](t, err).Span
		expect(t, text[span.Start:span.End], words)
	}
}

func TestFitShortensAndThenRefuses(t *testing.T) {
	game := skirmish()
	card := must(game.Parse(medic))
	compact := "Enter: Discard 1 card → move 1 ally; heal it."
	expect(t, must(game.Fit(card, TextBox{Columns: 24, Lines: 4})).Style, Full)
	expect(t, must(game.Fit(card, TextBox{Columns: 24, Lines: 2})),
		Layout{Compact, compact, [][]string{{"Enter: Discard 1 card →", "move 1 ally; heal it."}}})

	_, err := game.Fit(card, TextBox{Columns: 24, Lines: 1})
	expect(t, *expectError[*FitError](t, err),
		FitError{"even the compact wording needs 2 lines, and the box has 1", compact, 2, 23})
}

func TestFitSaysSharedWordsOnce(t *testing.T) {
	game := skirmish()
	card := must(game.Parse("Destroy an enemy or an item."))
	compact := "Destroy 1 foe or 1 item."
	expect(t, must(game.Fit(card, TextBox{Columns: 28, Lines: 1})), Layout{Compact, compact, [][]string{{compact}}})

	_, err := game.Fit(card, TextBox{Columns: 23, Lines: 1})
	expect(t, *expectError[*FitError](t, err),
		FitError{"even the compact wording needs 2 lines, and the box has 1", compact, 2, 18})
}

func TestBadArgumentsLeaveTheVocabularyUsable(t *testing.T) {
	_, err := Load(nil)
	expectError[*VocabularyError](t, err)
	_, err = new(Vocabulary).Parse("Pass")
	expect(t, fmt.Sprint(err), "cardrules: a Vocabulary has to come from Load")

	game := skirmish()
	_, err = game.Write(Card{Abilities: []Ability{{}}}, Full)
	expectError[*RecordError](t, err)
	_, err = game.Write(Card{}, "terse")
	expect(t, fmt.Sprint(err), `cardrules: unknown style "terse"`)
	_, err = game.Parse("Draw a \xff")
	expect(t, *expectError[*UnreadableError](t, err), UnreadableError{"the text isn't valid UTF-8", Span{7, 8}})
	expect(t, must(game.Write(must(game.Parse("pass")), Full)), "Pass.")
}

func TestGoroutinesShareAVocabulary(t *testing.T) {
	game := skirmish()
	var group sync.WaitGroup
	for worker := range 8 {
		group.Add(1)
		go func() {
			defer group.Done()
			for round := range 200 {
				text := fmt.Sprintf("Pay %d gold to deal %d damage to an enemy.", worker+1, round+1)
				expect(t, must(game.Write(must(game.Parse(text)), Full)), text)

				// Other vocabularies are loaded and freed in the meantime.
				if round%50 == 0 {
					must(skirmish().Parse(text))
					runtime.GC()
				}
			}
		}()
	}
	group.Wait()
}

func TestMemoryLimitCanBeChanged(t *testing.T) {
	game := skirmish()
	text := strings.Repeat("Move an ally. ", 300) + "Heal it."
	game.MemoryLimit = 1 << 20
	_, err := game.Parse(text)
	expect(t, fmt.Sprint(err), "cardrules: the call needs more memory than the MemoryLimit of 1048576 bytes")

	game.MemoryLimit = 0
	_, err = game.Parse(text)
	expect(t, len(expectError[*AmbiguousError](t, err).Readings), 300)
}

func TestTextFarLargerThanACard(t *testing.T) {
	game := skirmish()
	for _, separator := range []string{"\n", " "} {
		card := must(game.Parse(strings.Repeat("Pay 1 gold to move an ally, then heal the first ally."+separator, 1000)))
		layout := must(game.Fit(card, TextBox{Columns: 40, Lines: 2000}))
		expect(t, must(game.Parse(layout.Text)), card)
	}
}

func TestChoiceFarLargerThanACard(t *testing.T) {
	game := skirmish()
	card := must(game.Parse("Deal 1 damage to " + strings.Repeat("an enemy, ", 2000) + "or this"))
	expect(t, len(card.Abilities[0].Clauses[0].Choice.Options), 2001)
	expect(t, must(game.Write(card, Compact)), "Deal 1 dmg to "+strings.Repeat("1 foe, ", 2000)+"or this.")
	layout := must(game.Fit(card, TextBox{Columns: 40, Lines: 2000}))
	expect(t, must(game.Parse(layout.Text)), card)
}

// Each reading has a copy of the text, so this one's 2,500 readings would take about 600 MB.
func TestARunawayCallIsStopped(t *testing.T) {
	game := skirmish()
	_, err := game.Parse(strings.Repeat("Move an ally. ", 2500) + "Heal it.")
	if got := fmt.Sprint(err); got != "cardrules: the call needs more memory than the MemoryLimit of 268435456 bytes" {
		t.Errorf("got the error %.80s", got)
	}
	expect(t, must(game.Write(must(game.Parse("pass")), Full)), "Pass.")
}
