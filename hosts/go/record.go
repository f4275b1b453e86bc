package cardrules

// Card is what a card's text means, apart from how it was phrased. Terms appear under their names
// in the vocabulary. A Card can be stored as JSON.
type Card struct {
	Abilities []Ability `json:"abilities,omitempty"`
}

// Ability is one line of a card's text.
type Ability struct {
	Trigger *Trigger `json:"trigger,omitempty"`
	Clauses []Clause `json:"clauses"`
}

// Trigger says when an ability happens.
type Trigger struct {
	Type    string  `json:"type"` // "event" or "phase"
	Name    string  `json:"name"`
	Subject *Target `json:"subject,omitempty"` // what an event happens to
}

// Clause is one sentence of house wording, and any "otherwise" that answers it. Its effects happen
// in order, if all its conditions hold and all its costs are paid.
type Clause struct {
	Conditions []Condition `json:"conditions,omitempty"`
	IsOptional bool        `json:"is_optional,omitempty"`
	Costs      []Action    `json:"costs,omitempty"`
	Effects    []Action    `json:"effects,omitempty"`
	Choice     *Choice     `json:"choice,omitempty"` // in place of Effects

	// Otherwise happens just when the rest doesn't. A clause that has it has Conditions, or else
	// IsOptional or Costs, but not both.
	Otherwise *Outcome `json:"otherwise,omitempty"`
}

// Outcome has either Effects or a Choice.
type Outcome struct {
	Effects []Action `json:"effects,omitempty"`
	Choice  *Choice  `json:"choice,omitempty"`
}

// Choice has two or more options, in their written order. The player takes one.
type Choice struct {
	Options []Option `json:"options"`
}

// Option is one or more effects, which happen in order.
type Option struct {
	Effects []Action `json:"effects"`
}

// Condition is a "count", as in "you control two or more allies", or a "state", as in "that ally is
// not wounded".
type Condition struct {
	Type string `json:"type"`

	// A count has these.
	Relation string `json:"relation,omitempty"`
	Bound    Amount `json:"bound,omitzero"` // "at_least", "at_most" or "no"
	Things

	// A state has these. It has to hold for every one of a group, so with IsNegated, none of them
	// has the adjective.
	Subject   *Target `json:"subject,omitempty"`
	Adjective string  `json:"adjective,omitempty"`
	IsNegated bool    `json:"is_negated,omitempty"`
}

// Action is a cost or an effect.
type Action struct {
	Verb        string       `json:"verb"`
	Object      *Target      `json:"object,omitempty"`
	Complements []Complement `json:"complements,omitempty"`
}

// Complement is the "to an enemy" of "deal 2 damage to an enemy".
type Complement struct {
	Preposition string `json:"preposition"`
	Target      Target `json:"target"`
}

// Target is "this" card, a "place", a newly "chosen" thing, or one that was chosen "earlier".
type Target struct {
	Type string `json:"type"`
	Name string `json:"name,omitempty"` // of a place

	// An ability's chosen targets are numbered from 1. An earlier target has the ID of the one it means.
	ID int `json:"id,omitempty"`

	// A chosen target has these.
	Quantity Amount `json:"quantity,omitzero"` // "exactly", "up_to" or "each"
	Things
}

// Amount says how many. Count is at least 1, unless Type is "each" or "no".
type Amount struct {
	Type  string `json:"type"`
	Count int    `json:"count,omitempty"`
}

// Things is the "other wounded allies" of "two other wounded allies".
type Things struct {
	IsOther    bool     `json:"is_other,omitempty"`
	Adjectives []string `json:"adjectives,omitempty"`
	Noun       string   `json:"noun,omitempty"`
}
