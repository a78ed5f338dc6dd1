package frontier

// #include "library.h"
import "C"

// A Quota steers a section by how many of its pages have been handed out. Either number may be nil.
type Quota struct {
	// Under the Floor, none of the section's groups is set aside.
	Floor *int64
	// At the Ceiling, none of its pages goes out but a seed.
	Ceiling *int64
}

// Pages returns a floor or a ceiling, as in Quota{Ceiling: Pages(100)}.
func Pages(count int64) *int64 { return &count }

// SetQuota sets the quota of the groups whose names begin with section, as in "a.test/cal/". It
// takes the place of any that the section has, and one with neither number removes that. It may
// return ErrBadSection, ErrFloorAboveCeiling, or ErrBadSetting for a number that's out of range.
func (c *Crawl) SetQuota(section string, quota Quota) error {
	return c.report(func(k *call, result *outcome) C.frontier_TryStatus {
		lent := C.frontier_Quota{floor: cPages(quota.Floor), ceiling: cPages(quota.Ceiling)}
		return C.frontier_try_Crawl_set_quota(k.heap, k.crawl, k.str(section), &lent, result)
	})
}

// AddSeed adds a seed, and makes its site one of the crawl's. It returns ErrBadSeed for an address
// that isn't whole.
func (c *Crawl) AddSeed(seed string) error {
	return c.report(func(k *call, result *outcome) C.frontier_TryStatus {
		return C.frontier_try_Crawl_add_seed(k.heap, k.crawl, k.str(seed), result)
	})
}

// SetAllowance changes the most fetches to hand out, counting those that already have been. It
// returns ErrBadSetting for less than has been spent, or over 2^56.
func (c *Crawl) SetAllowance(allowance int64) error {
	return c.report(func(k *call, result *outcome) C.frontier_TryStatus {
		return C.frontier_try_Crawl_set_allowance(k.heap, k.crawl, C.int64_t(allowance), result)
	})
}

func cPages(number *int64) C.frontier_PagesOrNone {
	if number == nil {
		return C.frontier_PagesOrNone{}
	}
	return C.frontier_PagesOrNone{is_some: true, value: C.frontier_Pages{count: C.int64_t(*number)}}
}

func goPages(number C.frontier_PagesOrNone) *int64 {
	if !number.is_some {
		return nil
	}
	return Pages(int64(number.value.count))
}
