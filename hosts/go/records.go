package frontier

// #include "library.h"
import "C"

import "iter"

// Status says what has become of an address.
type Status string

const (
	Pending  Status = "pending"
	InFlight Status = "in_flight"
	Fetched  Status = "fetched"
	Skipped  Status = "skipped"
)

var statuses = [...]Status{
	C.frontier_Status_pending:   Pending,
	C.frontier_Status_in_flight: InFlight,
	C.frontier_Status_fetched:   Fetched,
	C.frontier_Status_skipped:   Skipped,
}

// Reason says why an address was skipped.
type Reason string

const (
	OtherSite       Reason = "other_site"
	NotWeb          Reason = "not_web"
	Malformed       Reason = "malformed"
	NestedTooDeeply Reason = "nested_too_deeply"
	FetchFailed     Reason = "fetch_failed"
	SetAside        Reason = "set_aside"
	Repeat          Reason = "repeat"
	AllowanceSpent  Reason = "allowance_spent"
	DullFiles       Reason = "dull_files"
	EndlessFiles    Reason = "endless_files"
	OverQuota       Reason = "over_quota"
	Unwanted        Reason = "unwanted"
)

var reasons = [...]Reason{
	C.frontier_Reason_other_site:        OtherSite,
	C.frontier_Reason_not_web:           NotWeb,
	C.frontier_Reason_malformed:         Malformed,
	C.frontier_Reason_nested_too_deeply: NestedTooDeeply,
	C.frontier_Reason_fetch_failed:      FetchFailed,
	C.frontier_Reason_set_aside:         SetAside,
	C.frontier_Reason_repeat:            Repeat,
	C.frontier_Reason_allowance_spent:   AllowanceSpent,
	C.frontier_Reason_dull_files:        DullFiles,
	C.frontier_Reason_endless_files:     EndlessFiles,
	C.frontier_Reason_over_quota:        OverQuota,
	C.frontier_Reason_unwanted:          Unwanted,
}

// A Record tells the story of one address.
type Record struct {
	Address string `json:"address"`
	Status  Status `json:"status"`
	// Only a skipped address has a Reason.
	Reason Reason `json:"reason,omitempty"`
	// Group is the site and shape of a page's group, as in "a.test/news/*".
	Group string `json:"group,omitempty"`
	// Detail is what the crawler said about a fetch that failed.
	Detail string `json:"detail,omitempty"`
	// FoundOn is the page or file that led to it, unless it's here as a seed.
	FoundOn string `json:"found_on,omitempty"`
}

// LookUp returns the record of a whole address, or nil if it wasn't discovered.
func (c *Crawl) LookUp(address string) (*Record, error) {
	return c.record(func(k *call, result *C.frontier_RecordOrNone) C.frontier_TryStatus {
		return C.frontier_try_Crawl_look_up(k.heap, k.crawl, k.str(address), result)
	})
}

// Records yields every address in the order of discovery. It ends after an error.
func (c *Crawl) Records() iter.Seq2[Record, error] {
	return func(yield func(Record, error) bool) {
		for index := C.int64_t(0); ; index++ {
			record, err := c.record(func(k *call, result *C.frontier_RecordOrNone) C.frontier_TryStatus {
				return C.frontier_try_Crawl_record(k.heap, k.crawl, index, result)
			})
			if err != nil {
				yield(Record{}, err)
				return
			}
			if record == nil || !yield(*record, nil) {
				return
			}
		}
	}
}

func (c *Crawl) record(find func(*call, *C.frontier_RecordOrNone) C.frontier_TryStatus) (*Record, error) {
	var record *Record
	err := c.use(func(k *call) error {
		result := newResult[C.frontier_RecordOrNone](k)
		if err := check(find(k, result)); err != nil {
			return err
		}
		if result.is_some {
			record = goRecord(&result.value)
		}
		return check(C.frontier_try_drop_RecordOrNone(k.heap, result))
	})
	return record, err
}

func goRecord(from *C.frontier_Record) *Record {
	record := &Record{
		Address: goString(&from.address),
		Status:  statuses[from.status],
		Detail:  goString(&from.detail),
	}
	if from.reason.is_some {
		record.Reason = reasons[from.reason.value]
	}
	if from.group.is_some {
		record.Group = goString(&from.group.value)
	}
	if from.found_on.is_some {
		record.FoundOn = goString(&from.found_on.value)
	}
	return record
}
