package frontier

// #include "library.h"
import "C"

import "unsafe"

// A Summary says where a crawl's allowance went, what it learned and what it left out.
type Summary struct {
	Allowance, Spent int64
	// Each discovered address is in one of these four counts.
	Fetched, InFlight, Pending, Skipped int64

	// In the order given.
	Quotas  []QuotaCount
	Groups  []GroupYield
	Ignored []IgnoredParameter
	// The largest comes first.
	Omissions []Omission
}

// A QuotaCount has a section's quota, and how many of its pages have been handed out.
type QuotaCount struct {
	Section string
	Quota
	Count int64
}

// A GroupYield says how much new material the pages of one shape have given.
type GroupYield struct {
	Name    string
	Fetched int64
	// Productive is how many of those had new material, or led to some.
	Productive int64
	// DullStreak is how many dull ones have been fetched since the group last yielded anything.
	DullStreak int64
	IsSetAside bool
}

// An IgnoredParameter makes no difference to the pages in Scope, as Agreements pairs have shown.
type IgnoredParameter struct {
	Scope, Name string
	Agreements  int64
}

// An Omission counts the addresses of one group, or of none, that were skipped for one reason.
type Omission struct {
	Reason  Reason
	Group   string
	Count   int64
	Example string
}

// Summary visits every address, so it's for occasional use.
func (c *Crawl) Summary() (summary Summary, err error) {
	err = c.use(func(k *call) error {
		result := newResult[C.frontier_Summary](k)
		if err := check(C.frontier_try_Crawl_summary(k.heap, k.crawl, result)); err != nil {
			return err
		}
		summary = Summary{
			Allowance: int64(result.allowance),
			Spent:     int64(result.spent),
			Fetched:   int64(result.fetched),
			InFlight:  int64(result.in_flight),
			Pending:   int64(result.pending),
			Skipped:   int64(result.skipped),
			Quotas:    goList(&result.quotas.data, result.quotas.size, goQuotaCount),
			Groups:    goList(&result.groups.data, result.groups.size, goGroupYield),
			Ignored:   goList(&result.ignored.data, result.ignored.size, goIgnoredParameter),
			Omissions: goList(&result.omissions.data, result.omissions.size, goOmission),
		}
		return check(C.frontier_try_drop_Summary(k.heap, result))
	})
	return summary, err
}

// Explain returns the summary in words, for a curator to read.
func (c *Crawl) Explain() (text string, err error) {
	err = c.use(func(k *call) error {
		result := newResult[C.frontier_Text](k)
		if err := check(C.frontier_try_Crawl_explain(k.heap, k.crawl, result)); err != nil {
			return err
		}
		text = goString(result)
		return check(C.frontier_try_drop_Text(k.heap, result))
	})
	return text, err
}

// goList copies a list. It doesn't load an empty one's pointer, which may be anything.
func goList[From, To any](data **From, size C.size_t, convert func(*From) To) []To {
	if size == 0 {
		return nil
	}
	items := unsafe.Slice(*data, size)
	list := make([]To, size)
	for i := range items {
		list[i] = convert(&items[i])
	}
	return list
}

func goQuotaCount(from *C.frontier_QuotaCount) QuotaCount {
	return QuotaCount{
		Section: goString(&from.section),
		Quota:   Quota{Floor: goPages(from.quota.floor), Ceiling: goPages(from.quota.ceiling)},
		Count:   int64(from.count),
	}
}

func goGroupYield(from *C.frontier_GroupYield) GroupYield {
	return GroupYield{
		Name:       goString(&from.name),
		Fetched:    int64(from.fetched),
		Productive: int64(from.productive),
		DullStreak: int64(from.dull_streak),
		IsSetAside: bool(from.is_set_aside),
	}
}

func goIgnoredParameter(from *C.frontier_IgnoredParameter) IgnoredParameter {
	return IgnoredParameter{
		Scope:      goString(&from.scope),
		Name:       goString(&from.name),
		Agreements: int64(from.agreements),
	}
}

func goOmission(from *C.frontier_Omission) Omission {
	omission := Omission{
		Reason:  reasons[from.reason],
		Count:   int64(from.count),
		Example: goString(&from.example),
	}
	if from.group.is_some {
		omission.Group = goString(&from.group.value)
	}
	return omission
}
