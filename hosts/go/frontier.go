// Package frontier chooses which pages a web preservation crawl should fetch next.
//
// Ask a Crawl for the Next address, fetch it, and report back with Accept, Redirect or GiveUp.
package frontier

// #include "library.h"
import "C"

import (
	"crypto/sha256"
	"encoding/binary"
	"errors"
	"sync"
	"unsafe"
)

var (
	ErrBadSeed           = errors.New("frontier: a seed isn't a whole http or https address")
	ErrBadSetting        = errors.New("frontier: a setting is out of range")
	ErrBadSection        = errors.New("frontier: a section doesn't begin with one of the crawl's sites and a slash")
	ErrFloorAboveCeiling = errors.New("frontier: a quota's floor is above its ceiling")
	ErrNotInFlight       = errors.New("frontier: the fetch wasn't handed out, or was already reported")
	ErrClosed            = errors.New("frontier: the crawl is closed")
	// ErrStopped means that memory ran out or the library has a bug. The crawl is lost, and can
	// only be closed.
	ErrStopped = errors.New("frontier: the library stopped")
)

// Settings are described in README.md. Start from DefaultSettings.
type Settings struct {
	Allowance      int64
	MinSample      int64
	MinNewBytes    int64
	MinAgreements  int64
	SampleEvery    int64
	ClosingSamples int64
	MaxShapes      int64
	MaxNesting     int64
	// Unwanted has the endings, such as ".mp4", of addresses that are skipped on every site.
	Unwanted []string
}

// DefaultSettings returns the usual settings for a crawl of at most allowance fetches.
func DefaultSettings(allowance int64) Settings {
	return Settings{
		Allowance:      allowance,
		MinSample:      C.frontier_default_min_sample,
		MinNewBytes:    C.frontier_default_min_new_bytes,
		MinAgreements:  C.frontier_default_min_agreements,
		SampleEvery:    C.frontier_default_sample_every,
		ClosingSamples: C.frontier_default_closing_samples,
		MaxShapes:      C.frontier_default_max_shapes,
		MaxNesting:     C.frontier_default_max_nesting,
	}
}

// Purpose says why an address is being fetched.
type Purpose string

const (
	Seed   Purpose = "seed"
	Page   Purpose = "page"
	Sample Purpose = "sample" // a page of a group that's set aside, or what one redirects to
	File   Purpose = "file"
)

var purposes = [...]Purpose{
	C.frontier_Purpose_seed:   Seed,
	C.frontier_Purpose_page:   Page,
	C.frontier_Purpose_sample: Sample,
	C.frontier_Purpose_file:   File,
}

// A Fetch is an address to fetch, and the ID to report it by.
type Fetch struct {
	ID      int64
	Address string
	Purpose Purpose
}

// Content is what the crawler found in a page or a file. Addresses may be relative to the one that
// was fetched.
type Content struct {
	Links    []string
	Embedded []string
	// Fingerprint has a block for each paragraph of a page, or one for the whole of a picture.
	Fingerprint []Block
}

// A Block stands for a piece of content: any good hash of it, and its size in bytes.
type Block struct {
	Hash, Size uint64
}

// BlockOf returns the Block for a piece of content.
func BlockOf(content []byte) Block {
	digest := sha256.Sum256(content)
	return Block{Hash: binary.BigEndian.Uint64(digest[:]), Size: uint64(len(content))}
}

// A Crawl may be used by any number of goroutines at once.
type Crawl struct {
	mutex sync.Mutex
	heap  *C.frontier_Heap
	crawl *C.frontier_Crawl
}

// New starts a crawl of the sites that the seeds are on. Close it when you're done.
func New(seeds []string, settings Settings) (*Crawl, error) {
	c := &Crawl{heap: allocate[C.frontier_Heap](), crawl: allocate[C.frontier_Crawl]()}
	err := c.use(func(k *call) error {
		list := k.texts(seeds)
		lentSeeds := C.frontier_TextSlice{data: list.data, size: list.size}
		lentSettings := C.frontier_Settings{
			allowance:       C.int64_t(settings.Allowance),
			min_sample:      C.int64_t(settings.MinSample),
			min_new_bytes:   C.int64_t(settings.MinNewBytes),
			min_agreements:  C.int64_t(settings.MinAgreements),
			sample_every:    C.int64_t(settings.SampleEvery),
			closing_samples: C.int64_t(settings.ClosingSamples),
			max_shapes:      C.int64_t(settings.MaxShapes),
			max_nesting:     C.int64_t(settings.MaxNesting),
			unwanted:        k.texts(settings.Unwanted),
		}

		result := newResult[C.frontier_CrawlOrProblem](k)
		if err := check(C.frontier_try_Crawl_new(k.heap, lentSeeds, &lentSettings, result)); err != nil {
			return err
		}
		if result.kind != C.frontier_CrawlOrProblem_ok {
			return k.takeProblem(unsafe.Pointer(&result.anon0))
		}
		*k.crawl = *(*C.frontier_Crawl)(unsafe.Pointer(&result.anon0))
		return nil
	})
	if err != nil {
		c.Close()
		return nil, err
	}
	return c, nil
}

// Close frees the crawl's memory.
func (c *Crawl) Close() {
	c.mutex.Lock()
	defer c.mutex.Unlock()
	if c.heap == nil {
		return
	}

	// The heap has all that the crawl owns.
	C.frontier_free_heap(c.heap)
	C.free(unsafe.Pointer(c.heap))
	C.free(unsafe.Pointer(c.crawl))
	c.heap, c.crawl = nil, nil
}

// Next hands out the next fetch, or nil if there's nothing to fetch now. The crawl is over when it
// returns nil and every fetch had been reported.
func (c *Crawl) Next() (fetch *Fetch, err error) {
	err = c.use(func(k *call) error {
		result := newResult[C.frontier_FetchOrNone](k)
		if err := check(C.frontier_try_Crawl_next(k.heap, k.crawl, result)); err != nil {
			return err
		}
		if result.is_some {
			fetch = &Fetch{
				ID:      int64(result.value.id),
				Address: goString(&result.value.address),
				Purpose: purposes[result.value.purpose],
			}
		}
		return check(C.frontier_try_drop_FetchOrNone(k.heap, result))
	})
	return fetch, err
}

type outcome = C.frontier_NothingOrProblem

// Accept reports a page or a file that was fetched and kept.
func (c *Crawl) Accept(id int64, content Content) error {
	return c.report(func(k *call, result *outcome) C.frontier_TryStatus {
		blocks, count := lend(k, content.Fingerprint, func(block Block) C.frontier_Block {
			return C.frontier_Block{hash: C.uint64_t(block.Hash), size: C.uint64_t(block.Size)}
		})
		lent := C.frontier_Content{
			links:       k.texts(content.Links),
			embedded:    k.texts(content.Embedded),
			fingerprint: C.frontier_BlockList{data: blocks, size: count},
		}
		return C.frontier_try_Crawl_accept(k.heap, k.crawl, C.int64_t(id), &lent, result)
	})
}

// Redirect reports that the server answered with another address.
func (c *Crawl) Redirect(id int64, target string) error {
	return c.report(func(k *call, result *outcome) C.frontier_TryStatus {
		return C.frontier_try_Crawl_redirect(k.heap, k.crawl, C.int64_t(id), k.str(target), result)
	})
}

// GiveUp reports a fetch that failed, or that the crawler wouldn't make. It isn't handed out again.
func (c *Crawl) GiveUp(id int64, why string) error {
	return c.report(func(k *call, result *outcome) C.frontier_TryStatus {
		return C.frontier_try_Crawl_give_up(k.heap, k.crawl, C.int64_t(id), k.str(why), result)
	})
}

func (c *Crawl) report(send func(*call, *outcome) C.frontier_TryStatus) error {
	return c.use(func(k *call) error {
		result := newResult[outcome](k)
		if err := check(send(k, result)); err != nil {
			return err
		}
		if result.kind != C.frontier_NothingOrProblem_ok {
			return k.takeProblem(unsafe.Pointer(&result.anon0))
		}
		return nil
	})
}
