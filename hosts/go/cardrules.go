// Package cardrules reads the restricted English on game cards into records, and writes it back in
// house wording.
package cardrules

// #cgo LDFLAGS: ${SRCDIR}/lib/libcardrules.a
// #include <stdlib.h>
// #include "lib/cardrules.h"
import "C"

import (
	_ "embed"
	"encoding/json"
	"errors"
	"fmt"
	"runtime"
	"strings"
	"unsafe"
)

// Embedding the archive makes Go's build cache notice when it changes. The linker drops this copy.
//
//go:embed lib/libcardrules.a
var _ string

type (
	nativeHeap = C.cardrules_Heap
	textResult = C.cardrules_TextOrRefusal
	status     = C.cardrules_TryStatus
)

// Style is Full or Compact.
type Style string

const (
	Full    Style = "full"
	Compact Style = "compact"
)

var nativeStyles = map[Style]C.cardrules_Style{
	Full:    C.cardrules_Style_full,
	Compact: C.cardrules_Style_compact,
}

// TextBox is the room for text on a card, in fixed-width columns.
type TextBox struct{ Columns, Lines int }

// Layout is wording that fits a TextBox.
type Layout struct {
	Style      Style
	Text       string     // the wording before it was wrapped, which Parse reads back
	Paragraphs [][]string // the lines to print, for each ability
}

// Vocabulary is one game's terms. Any number of goroutines may use it at once, and it's freed when
// it's garbage collected.
type Vocabulary struct {
	// MemoryLimit is how many bytes the library may use in one call, or 0 for no limit. Load sets it
	// to DefaultMemoryLimit. Only change it before other goroutines have the Vocabulary.
	MemoryLimit uint

	handle *C.cardrules_Vocabulary
}

// DefaultMemoryLimit is far more than a card needs. It stops text that isn't a card from taking all
// of the program's memory, as each reading of a pronoun has a copy of the text.
const DefaultMemoryLimit = 256 << 20

// Load reads a vocabulary from JSON. It fails with a *VocabularyError.
func Load(source []byte) (*Vocabulary, error) {
	heap := newHeap()
	var result C.cardrules_VocabularyOrRefusal
	err := attempt(func() status {
		return C.cardrules_try_load(heap, borrow(source), &result)
	})
	payload := unsafe.Pointer(&result.anon0)
	if err == nil && result.kind == C.cardrules_VocabularyOrRefusal_failed {
		err = refusal(payload)
	}
	if err != nil {
		freeHeap(heap)
		return nil, err
	}

	handle := new(C.cardrules_Vocabulary)
	*handle = *(*C.cardrules_Vocabulary)(payload)
	runtime.AddCleanup(handle, freeHeap, heap)
	return &Vocabulary{MemoryLimit: DefaultMemoryLimit, handle: handle}, nil
}

// Parse reads a card's text, which has one ability on each line. It reports the first problem, as
// an *UnreadableError or an *AmbiguousError.
func (v *Vocabulary) Parse(text string) (Card, error) {
	return decode[Card](v.call(func(heap *nativeHeap, result *textResult) status {
		return C.cardrules_try_parse(heap, v.handle, borrow([]byte(text)), result)
	}))
}

// Write returns a card's house wording. It fails with a *RecordError.
func (v *Vocabulary) Write(card Card, style Style) (string, error) {
	nativeStyle, ok := nativeStyles[style]
	if !ok {
		return "", fmt.Errorf("cardrules: unknown style %q", style)
	}
	record, err := json.Marshal(card)
	if err != nil {
		return "", err
	}
	return v.call(func(heap *nativeHeap, result *textResult) status {
		return C.cardrules_try_write(heap, v.handle, borrow(record), nativeStyle, result)
	})
}

// Fit lays out a card in full wording, or in compact wording if that's too large. It fails with a
// *FitError if both are, or with a *RecordError.
func (v *Vocabulary) Fit(card Card, box TextBox) (Layout, error) {
	record, err := json.Marshal(card)
	if err != nil {
		return Layout{}, err
	}
	nativeBox := C.cardrules_TextBox{columns: C.int64_t(box.Columns), lines: C.int64_t(box.Lines)}
	return decode[Layout](v.call(func(heap *nativeHeap, result *textResult) status {
		return C.cardrules_try_fit(heap, v.handle, borrow(record), &nativeBox, result)
	}))
}

// call runs an export that returns text. It gets a heap of its own, so that a call that stops can't
// take the vocabulary's memory with it.
func (v *Vocabulary) call(export func(*nativeHeap, *textResult) status) (string, error) {
	if v.handle == nil {
		return "", errors.New("cardrules: a Vocabulary has to come from Load")
	}
	defer runtime.KeepAlive(v.handle)
	heap := newHeap()
	defer freeHeap(heap)
	heap.limit = C.size_t(v.MemoryLimit)

	var result textResult
	err := attempt(func() status { return export(heap, &result) })
	if err == errNoMemory && v.MemoryLimit != 0 {
		return "", fmt.Errorf("cardrules: the call needs more memory than the MemoryLimit of %d bytes", v.MemoryLimit)
	}
	if err != nil {
		return "", err
	}
	payload := unsafe.Pointer(&result.anon0)
	if result.kind == C.cardrules_TextOrRefusal_failed {
		return "", refusal(payload)
	}
	return copyText(*(*C.cardrules_Text)(payload)), nil
}

var errNoMemory = errors.New("cardrules: out of memory")

// attempt stays on one thread, since that's where the library keeps the reason that a call stopped.
func attempt(export func() status) error {
	runtime.LockOSThread()
	defer runtime.UnlockOSThread()
	switch export() {
	case C.cardrules_RETURNED:
		return nil
	case C.cardrules_OUT_OF_MEMORY:
		return errNoMemory
	default:
		return errors.New("cardrules: " + C.GoString(C.cardrules_stopped()))
	}
}

// newHeap uses C's memory, because the library keeps pointers to a heap.
func newHeap() *nativeHeap {
	return (*nativeHeap)(C.calloc(1, C.sizeof_cardrules_Heap))
}

func freeHeap(heap *nativeHeap) {
	C.cardrules_free_heap(heap)
	C.free(unsafe.Pointer(heap))
}

func borrow(data []byte) C.cardrules_Bytes {
	return C.cardrules_Bytes{data: (*C.uint8_t)(unsafe.SliceData(data)), size: C.size_t(len(data))}
}

func copyText(text C.cardrules_Text) string {
	return strings.Clone(unsafe.String((*byte)(unsafe.Pointer(text.data)), text.size))
}

func refusal(payload unsafe.Pointer) error {
	return decodeProblem(copyText((*C.cardrules_Refusal)(payload).problem))
}

func decode[T any](source string, err error) (T, error) {
	var value T
	if err == nil {
		err = json.Unmarshal([]byte(source), &value)
	}
	return value, err
}
