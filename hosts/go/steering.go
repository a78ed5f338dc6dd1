package frontier

// #include "library.h"
import "C"

// SetAllowance changes the most fetches to hand out, counting those that already have been. It
// returns ErrBadSetting for less than has been spent, or over 2^56.
func (c *Crawl) SetAllowance(allowance int64) error {
	return c.report(func(k *call, result *outcome) C.frontier_TryStatus {
		return C.frontier_try_Crawl_set_allowance(k.heap, k.crawl, C.int64_t(allowance), result)
	})
}
