package main

import (
	"errors"
	"flag"
	"strconv"
	"strings"

	"frontier"
)

// quotaFlags gathers -floor and -ceiling. Those for one section make one quota, since a second
// would replace the first.
type quotaFlags struct {
	// In the order that they were first given.
	sections  []string
	bySection map[string]*frontier.Quota
}

func addQuotaFlags(flags *flag.FlagSet) *quotaFlags {
	q := &quotaFlags{bySection: map[string]*frontier.Quota{}}
	flags.Func("floor", "`SECTION=N` sets none of the section aside until it has had N pages (may be repeated)",
		func(text string) error {
			return q.add(text, func(quota *frontier.Quota, n *int64) { quota.Floor = n })
		})
	flags.Func("ceiling", "`SECTION=N` stops the section once it has had N pages (may be repeated)",
		func(text string) error {
			return q.add(text, func(quota *frontier.Quota, n *int64) { quota.Ceiling = n })
		})
	return q
}

func (q *quotaFlags) add(text string, set func(*frontier.Quota, *int64)) error {
	// A folder's name may have an "=" of its own.
	at := strings.LastIndexByte(text, '=')
	n, err := strconv.ParseInt(text[at+1:], 10, 64)
	if at < 0 || err != nil {
		return errors.New("want SECTION=N, as in a.test/cal/=100")
	}

	section := text[:at]
	if q.bySection[section] == nil {
		q.sections = append(q.sections, section)
		q.bySection[section] = &frontier.Quota{}
	}
	set(q.bySection[section], &n)
	return nil
}

func (q *quotaFlags) apply(crawl *frontier.Crawl) error {
	for _, section := range q.sections {
		if err := crawl.SetQuota(section, *q.bySection[section]); err != nil {
			return err
		}
	}
	return nil
}
