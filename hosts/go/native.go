package frontier

// #cgo LDFLAGS: ${SRCDIR}/lib/libfrontier.a
// #include "library.h"
import "C"

import (
	_ "embed"
	"fmt"
	"runtime"
	"strings"
	"unicode/utf8"
	"unsafe"
)

// Go's cache doesn't look at an archive in LDFLAGS. This makes it notice each new build.
//
//go:embed lib/libfrontier.a
var _ string

// A call holds the memory that one use of the library needs.
type call struct {
	heap   *C.frontier_Heap
	crawl  *C.frontier_Crawl
	pinner runtime.Pinner
	owned  []unsafe.Pointer
}

// use runs body with the crawl locked, on one thread, since that's where the library leaves the
// reason that a call stopped.
func (c *Crawl) use(body func(*call) error) error {
	c.mutex.Lock()
	defer c.mutex.Unlock()
	if c.heap == nil {
		return ErrClosed
	}

	runtime.LockOSThread()
	defer runtime.UnlockOSThread()

	k := call{heap: c.heap, crawl: c.crawl}
	defer k.release()
	return body(&k)
}

func (k *call) release() {
	k.pinner.Unpin()
	for _, block := range k.owned {
		C.free(block)
	}
}

// allocate returns a zeroed T in C's memory.
func allocate[T any]() *T {
	var value T
	block := C.calloc(1, C.size_t(unsafe.Sizeof(value)))
	if block == nil {
		panic("frontier: out of memory")
	}
	return (*T)(block)
}

// newResult returns room for a result until the call ends. It's in C's memory because the unused
// parts of a result may hold anything, which Go's collector mustn't take for pointers.
func newResult[T any](k *call) *T {
	result := allocate[T]()
	k.owned = append(k.owned, unsafe.Pointer(result))
	return result
}

func check(status C.frontier_TryStatus) error {
	if status == C.frontier_RETURNED {
		return nil
	}
	return fmt.Errorf("%w: %s", ErrStopped, C.GoString(C.frontier_stopped()))
}

// str lends a string to the library. Old sites have links in other encodings, and the library would
// stop at one, so bytes that aren't UTF-8 are percent-encoded.
func (k *call) str(s string) C.frontier_Str {
	if !utf8.ValidString(s) {
		s = escapeInvalid(s)
	}
	if s == "" {
		return C.frontier_Str{}
	}
	data := unsafe.StringData(s)
	k.pinner.Pin(data)
	return C.frontier_Str{data: (*C.char)(unsafe.Pointer(data)), size: C.size_t(len(s))}
}

func escapeInvalid(s string) string {
	var escaped strings.Builder
	for len(s) > 0 {
		char, size := utf8.DecodeRuneInString(s)
		if char == utf8.RuneError && size == 1 {
			fmt.Fprintf(&escaped, "%%%02X", s[0])
		} else {
			escaped.WriteString(s[:size])
		}
		s = s[size:]
	}
	return escaped.String()
}

// lend converts items for the library, and returns where they are and how many.
func lend[From, To any](k *call, items []From, convert func(From) To) (*To, C.size_t) {
	if len(items) == 0 {
		return nil, 0
	}
	converted := make([]To, len(items))
	for i, item := range items {
		converted[i] = convert(item)
	}
	k.pinner.Pin(&converted[0])
	return &converted[0], C.size_t(len(items))
}

func (k *call) texts(items []string) C.frontier_TextList {
	data, size := lend(k, items, func(item string) C.frontier_Text {
		lent := k.str(item)
		return C.frontier_Text{data: lent.data, size: lent.size}
	})
	return C.frontier_TextList{data: data, size: size}
}

func goString(text *C.frontier_Text) string {
	if text.size == 0 {
		return ""
	}
	return strings.Clone(unsafe.String((*byte)(unsafe.Pointer(text.data)), text.size))
}

// takeProblem frees the Problem in a result's union, and returns it as an error.
func (k *call) takeProblem(union unsafe.Pointer) error {
	problem := (*C.frontier_Problem)(union)
	defer C.frontier_try_drop_Problem(k.heap, problem)

	payload := unsafe.Pointer(&problem.anon0)
	switch problem.kind {
	case C.frontier_Problem_bad_seed:
		return fmt.Errorf("%w: %q", ErrBadSeed, goString((*C.frontier_Text)(payload)))
	case C.frontier_Problem_bad_setting:
		bad := (*C.frontier_BadSetting)(payload)
		return fmt.Errorf("%w: %s must be from %d to %d", ErrBadSetting, goString(&bad.name), bad.least, bad.most)
	case C.frontier_Problem_bad_ending:
		return fmt.Errorf("%w: Unwanted has %q, which isn't a dot and then 1 to 8 ASCII letters or digits",
			ErrBadSetting, goString((*C.frontier_Text)(payload)))
	case C.frontier_Problem_bad_section:
		return fmt.Errorf("%w: %q", ErrBadSection, goString((*C.frontier_Text)(payload)))
	case C.frontier_Problem_floor_above_ceiling:
		return ErrFloorAboveCeiling
	}
	return fmt.Errorf("%w: %d", ErrNotInFlight, *(*int64)(payload))
}
