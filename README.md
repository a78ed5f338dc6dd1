# Crawler Trap Avoider

A library that chooses which pages a web preservation crawl should fetch next. Your Go crawler does the fetching and parsing. The library groups addresses by shape, gives most fetches to the groups that yield new material, and sets aside those that don't, such as endless calendars and filter combinations. It learns which parameters make no difference, samples what it has set aside, and explains what it left out.

## Try it
You need Stet, Go 1.24 or later, and a C compiler.

    stet release frontier.stet --lib c -o hosts/go/lib
    cd hosts/go
    go run ./cmd/crawl -demo

That crawls a built-in site that's full of traps. Here is part of what it prints, with the host shortened. The numbers vary a little from run to run.

    Spent 768 of 2,000 fetches.

    Pages fetched:
        120  town/news/{n}: 120 yielded new material
         45  town/calendar/{n}: 12 yielded new material; set aside, as the last 24 didn't

    Parameters that make no difference:
             session in town/forum: 28 pairs of pages were the same

    Left out:
      2,181  town/shop?*: its group stopped yielding new material
               such as http://town/shop?brand=1&fit=0

Add `-records` for a line of JSON about each address, or give it seeds in place of `-demo`. With seeds, `-floor SECTION=N` and `-ceiling SECTION=N` set quotas (see below), as in `-ceiling a.test/cal/=100`. Give each as often as you like: a section's floor and ceiling make one quota, and a later number replaces an earlier one. `-unwanted ENDING`, as in `-unwanted .mp4`, leaves out an ending, and may be repeated too. It doesn't read robots.txt or pause between fetches, so only point it at sites of your own.

## Call it from Go
The module is hosts/go. In your go.mod, add `require frontier v0.0.0` and `replace frontier => PATH/hosts/go`.

```go
package main

import (
	"fmt"
	"log"

	"frontier"
)

func main() {
	crawl, err := frontier.New([]string{"https://town.example/"}, frontier.DefaultSettings(1000))
	check(err)
	defer crawl.Close()

	for {
		fetch, err := crawl.Next()
		check(err)
		if fetch == nil {
			break
		}

		// Fetch and parse fetch.Address here. This one is an endless calendar.
		check(crawl.Accept(fetch.ID, frontier.Content{
			Links:       []string{fmt.Sprint("/calendar/", fetch.ID+1)},
			Embedded:    []string{"/style.css"},
			Fingerprint: []frontier.Block{frontier.BlockOf([]byte("No events this month"))},
		}))
	}

	explanation, err := crawl.Explain()
	check(err)
	fmt.Print(explanation)
}

func check(err error) {
	if err != nil {
		log.Fatal(err)
	}
}
```

- Report each fetch once, with `Accept`, `Redirect` or `GiveUp`. Any number may be in flight, from any goroutines. Copies of a page that's in flight are held back, so `Next` may return nil while some are pending. Ask again after each report. The crawl is over when `Next` returns nil with none in flight. hosts/go/cmd/crawl/fetch.go has such a loop.
- **Fingerprint each paragraph of a page's visible text,** and the whole of any other file. With one block for a whole page, an empty month looks new because of its heading.
- `LookUp` and `Records` say what became of each address. `Summary` has the explanation as data.
- Politeness, robots.txt and retries are the crawler's job.

| Setting | Default | What it means |
|-|-|-|
| Allowance | | The most fetches to hand out, counting files, redirects and failures |
| MinSample | 20 | A group is set aside once this many of its pages in a row have yielded nothing new |
| MinNewBytes | 100 | How much content that its site hasn't shown before makes a page or a file new. With 0, any such block does |
| MinAgreements | 5 | A parameter is ignored once this many pairs of pages have been the same in spite of it. See below for what counts as the same |
| SampleEvery | 50 | A site's set-aside groups get one fetch for every this many of its other pages |
| ClosingSamples | 3 | When a site has nothing else to fetch, each set-aside group is sampled up to this many times |
| MaxShapes | 256 | How many shapes a site has room for, before further ones share catch-alls such as `/shop?*` (see below) |
| MaxNesting | 8 | How long a chain of embedded files or redirects may be |
| Unwanted | None | The endings of addresses to leave out, such as `.mp4`, on every site (see below) |

No number may be negative or over 2^56, and MinSample, MinAgreements, SampleEvery and MaxShapes can't be 0. Otherwise `New` returns `ErrBadSetting`, with the name and range of the first bad one in this table. An ending is a dot and then 1 to 8 ASCII letters or digits. With anything else in the list, `New` returns `ErrBadSetting` too, and quotes the first such entry.

A crawl is kept in memory, and isn't saved. One of 500 made-up sites, with 1.3 million fetches and 14 million addresses, took up to two minutes and 4.4 GB (`go test -run LargeCrawl -sites 500`). Each fetched page also keeps 16 bytes for each of its files and each of its blocks that's smaller than MinNewBytes, and 16 for each link. A catalog of 200,000 items that look alike, with a million fetches, took 12 seconds (`go test -run LargeCatalog -sites 1000`). A forum of 200,000 threads took 10 (`go test -run LargeBoard -sites 1000`).

A trap that makes up new text for every page looks like new material. It's never set aside, though its groups only get their share of the fetches. A ceiling stops it.

## Leave out unwanted endings
```go
settings := frontier.DefaultSettings(20_000)
settings.Unwanted = []string{".mp4", ".iso", ".tif"}
```

An address has an ending if the last part of its path, up to any `;`, ends that way, in capitals or not. So `/a.MP4?t=1` has `.mp4`, but `/get?f=a.mp4` and `/a.mp4/` don't. Such an address is skipped as `unwanted`. It costs no fetch and has no group, no floor or sample brings it back, and a redirect to it is dull. A link to another site is skipped as `other_site` until that site is added.

Two kinds of address go out whatever their endings:

- **A seed,** even one that's added after it was skipped.
- **A page's own files,** and what they redirect to within MaxNesting, since a page that's kept has to have its pictures and styles. The library can't tell those from a film that the page plays, so report a film as a link if you don't want it. What a style or a frame embeds isn't the page's own, and is skipped.

A crawl with a million endings in its list and 5 million such links took 13 seconds (`go test -run ManyUnwanted -sites 500`).

## Steer a crawl
These three calls work at any time, and may set a crawl going again after it has ended, so ask `Next` again afterward. Addresses' records follow at once.

```go
check(crawl.SetQuota("a.test/cal/", frontier.Quota{Ceiling: frontier.Pages(100)}))
check(crawl.AddSeed("https://new.test/"))
check(crawl.SetAllowance(50_000))
```

**A quota** gives a *section* a floor, a ceiling or both. A section covers every group whose name begins with it, now or later, including groups of copies. So write it as the explanation does: `a.test/cal/` covers `a.test/cal/{n}`, but `a.test/cal/2027` covers nothing. Its *count* is how many pages of those groups have been handed out since the crawl began, including seeds, samples, redirects, failures and those in flight. What goes out as a file never counts, and is never held back.

- While the count is under the floor, none of the section's groups is set aside. A dull one still gets few turns, as if its run of dull pages were at most MinSample - 1. At the floor, each is judged by its whole run again.
- Once the count reaches the ceiling, none of the section's pages goes out but a seed. The waiting ones are skipped as `over_quota`, whatever else might be said of them, and their groups aren't set aside for it.
- Where sections overlap, every quota applies, and a ceiling beats a floor.
- A new quota for a section replaces the old one and keeps its place, and one with neither number removes it. `Summary` and `Explain` list the quotas and their counts.

**An added seed** goes out like the first ones, even if it had been skipped. If it has been handed out, or is in line as a file, it stays as it is. Its site becomes one of the crawl's, and the addresses there that were skipped as `other_site` wait as pages, in the order of discovery, unless their endings are unwanted. Each keeps where it was found, and that page is credited if it yields.

**The allowance** may be anything from what's been spent up to 2^56.

A call that's refused changes nothing:

| Error | Why |
|-|-|
| `ErrBadSection` | The section doesn't begin with one of the crawl's sites, as groups name it, and a slash |
| `ErrBadSetting` | A number is negative or over 2^56, or an allowance is under what's been spent. It gives the name and range |
| `ErrFloorAboveCeiling` | A quota's floor is above its own ceiling |
| `ErrBadSeed` | The seed isn't a whole address |

Each of a site's pages is checked against each of that site's quotas. A crawl with 10,000 quotas on one site, 10,000 added sites and 1.1 million fetches took 13 seconds (`go test -run Steered -sites 500`).

## Which addresses may share a group
Once a site or one of its folders has no room for more shapes, addresses of further shapes there share catch-alls. Two of them may only share if they're alike in all of these ways:

- Both are directly in the full folder, or both are deeper. On a full site, both have no folder, one folder, or several.
- Both names are numbers, or neither is.
- They have the same kind of ending: a slash, no extension, `.pdf`, a page (such as `.html` or `.php`), a feed (`.xml`, `.rss`), a document (`.doc`, `.csv`), media (`.jpg`, `.mp3`), or any other extension. core/shapes.stet has the lists.
- Both have parameters, or neither has.

So `/reports/7.html` is never judged by `/jobs/about/help/`, nor a PDF by a feed. On a full site, the first 16 sections that would share a catch-all (a sixteenth of MaxShapes) also get a group each, such as `/reports/{n}.html`. After those, the top folder is written `{any}`, and `/reports/annual/` can't be told from `/some-post/feed/`. There are only so many catch-alls, so a trap can't earn endless samples.

One program may serve both a shop, whose filters use up its shapes, and stories. So **a parameter that none of a page's own shapes has gets a catch-all to itself,** such as `/index.php?story&*`. A full page, folder or site has room for 16 of those (a sixteenth of MaxShapes), so a shop's later filters may cost that many more samples. That's the only rule, and it has a limit. Good pages still share a group with the filters, and may be lost with them, if:

- Only a value sets them apart, as in `?do=story&id=1` and `?do=shop&id=1`, or only a new mix of names that the page's shapes already have.
- 16 other new names came first, as from a shop with over 31 filters, or a trap that makes up words for names.
- The page has no shape of its own, because its folder or its site was full before it was found.

## What counts as a parameter
Parameters are in the query, or after a `;` in a page's name, or in one kind of folder. That's a folder at any depth whose whole name is one or more parts in brackets, each a capital letter and a value in brackets. So `/forum/(X(1)S(x1))/topic.aspx` has the parameters `X` and `S`, and its folder of them is no part of its shape. They're learned like any others, and the address is handed out and recorded as it was written.

A token may be written as a name, as in `/topic.php?t=6&x17=1` or `/topic/6?x17`. If two addresses each have a name with a digit that the other lacks, those are taken for one parameter, which is learned like any other and listed as `{token}`. Once it's ignored or a stamp, it covers every name with a digit on those pages.

A forum may write a thread's number in place of a name, as in `/showthread.php?17-Title` or `/view.php?17`. So **a query's first word is a value if it has a digit and no `=`,** unless the page's own name begins with a digit, as in `/topic/6?x17`. It's learned as if it were `?t=17`, and `{token}` doesn't cover it. If it makes no difference after all, it's listed as `{token}` too, or as `{first}` if those pages have both. The rule has three limits:

- **Any other name that selects the page** stays a name, and such a forum may lose pages. One with a digit, as in `?do=show&17`, `?t17=1` or `/board/3?17`, may be taken for a token if there's a real one too, or if few of a thread's links keep it, as when it only links its forum. With no digit, as in `?Title`, the names use up the page's shapes, and the later threads share a catch-all with their copies.
- **Forums and threads of one shape,** as in `/index.php?forums/news.1/` and `/index.php?threads/title.17/`, share a group, as they would with one name for both. So a run of threads that were already fetched by other addresses can get the forums set aside too.
- **A token that's the first word,** as in `/news/flood?x17`, is only a stamp if its pages link others of their own shape (see "Copies that are never the same").

## When two pages are the same
A parameter is only ignored if the pages that differ in it are the same, in all of these ways:

- **Words.** Neither has MinNewBytes that the other lacks.
- **Files.** Theirs hold the same, whatever their addresses are. Each is still fetched under the address that its page gave. What those files embed or link, as a frame does, is judged like the page's own links.
- **Links.** Neither leads to new material that the other doesn't. Two links that differ just as the pages' own addresses do, as by a session id, count as one until each has yielded material of its own, however many pages that look alike stand in the way, as download pages do. A link that's still pending can't show a difference, so a parameter may be ignored for a while and then count again, which brings its pages back. Pairs that are told apart later don't count toward listing it, and if that's over a tenth of them, only a session id is still listed.

Where the reports can't settle it, there's one rule: **pages that look the same, but may hold or lead to something different, aren't the same.** That covers:

- A link to a random story, which can't be told from a list's item.
- A link that only one of them has, if it failed, or if it had new material and the other has it with other parameters, as in `/login?token=2`.
- A file that failed or has no fingerprint, unless the other page's is also missing, and has the same address as far as any `;`.
- Files that only differ in blocks smaller than MinNewBytes.

A parameter with only such pairs to its name isn't listed. Its addresses are fetched in a group of their own, such as `/topic.php?{lookalikes}`, for as long as that yields anything. A list's later pages may be in such a group too.

An address that differs from a fetched one only in ignored parameters goes to a group such as `/news?{repeats}`, whose sample may show that one was ignored too soon. If a site has a session id too, the addresses that are new in another ignored parameter, such as `lang`, get their own sample in `/news?{variants}`, so the id's copies can't use it up. Both are skipped as `repeat`.

## Copies that are never the same
A page may show another banner or quotation on each visit, so a session id is also recognized by addresses alone. A parameter is a *stamp* if most pages that are asked for with one value of it put a new one on their links, or if addresses that differ in it redirect to the same pages. An address that differs from a fetched one only in stamps moves to a group such as `/topic.php?{revisits}`, which is judged like any other. So a forum's or a list's copies cost a sample, and can't crowd out its other pages. If every visit has something new, they go on getting their group's share. A stamp isn't listed until its pages have been seen to be the same.

An address is also a revisit if it only spells a fetched one another way: with the other scheme, with or without `www.` or a user, or with its parameters in another order.

**There are limits,** where some copies still share a group with the other pages. MinSample of them in a row then get it set aside, and most of such a site may be lost. That happens with:

- An id that isn't a stamp, because each link has its own value, because pages pass on the one that they were asked for with, or because most pages have just one link with it, to their own path. It's only a problem if the pages also look different on each visit, have no fingerprint, or are those of a list that all look alike and can't be settled.
- An id in any other kind of folder than `/(S(x1))/`, as in `/session-x1/topic`, since that isn't a parameter.
- An id in a page's own name, as in `/topic/6/x17` or `/topic/6-x17.html`, which isn't one either.
- An id whose name is also used for what selects the page, as in `/topic;id=x1?id=6` or `/(S(x1))/(S(6))/topic`, since a name that's used twice is one parameter.
- A token that's written as a name, if it has no digit, as in `?t=6&qzx=1`, or if what selects the page has a digit in its name too, as in `?t1=6&x17=1`. A first word is no name, so `?17-Title&x17=1` is fine.
- A token that's a query's first word, as in `/news/flood?x17`, if its pages look different on each visit and don't link two or more of their own shape.

## Files that embed files
A page's own files always go first. Those that only other files embed, such as a style's fonts, go ahead of pages too, but they're judged in families. A family is what one list of embedded addresses leads to, so all the copies of a "not found" page share one.

- A family is set aside once MinSample of its files in a row have had nothing new, or ten times as many if the file that embeds them had new material. The rest are skipped as `dull_files`.
- If every file of a chain looks new, one limit stops it: **on each site, 100 files that are three or more steps from their page may lead on to further files.** A page's own style is one step, a style that it imports is two, and a redirect is a step too. After those 100, such a file ends its family, and the rest of that and whatever it embeds are skipped as `endless_files`. Fonts and pictures embed nothing, so they don't count toward the 100.

## What's proved
The numbers are those of the rules in NOTES.md. Each proof covers every call that returns, and takes contents with the same hash to be the same.

The rules all rest on some jobs that are only tested: the Go package, that `New` keeps the seeds and settings that you give it, reading a link as the right address, and choosing an address's group or family.

| Rule | Proved | Only tested |
|-|-|-|
| 1. A page's files go first | When a page is accepted, each web address that it embeds is put in line for good, whatever its ending, unless it was already handed out. So is the target if that file redirects afterward, within MaxNesting. No page is handed out while a file is in line. | That a file's target is put in line if it had redirected before the page embedded it. |
| 2. A sample comes first | No page is reported as set aside, or as a repeat, until MinSample different pages of its own group have been fetched. Redirects count toward that, and failures don't. No file is left out as dull until its family's sample of different files has been fetched. | That those fetches were really dull, and which pages are credited with new material. |
| 3. Every address is recorded | Every link, embedded file and redirect that's reported gets a record, and no record is dropped. A record has a reason exactly when it's skipped, and that reason is true in the sense listed below. `GiveUp` records the crawler's words. A report is refused exactly when its fetch isn't in flight, and then changes nothing. | How many steps a file is from its page. That a repeat really is the same page. A record's `FoundOn`, `LookUp`, and the counts in `Summary` and `Explain`. |
| 4. The allowance holds | No address is handed out twice, and no more are handed out than the allowance, however that's changed. | |
| 5. Nothing is left pending | If `Next` returns nil with nothing in flight, no address is pending, whatever calls came before. | That an address is only held back while a copy of it, or a file of that copy, is in flight. |
| 6. A trap can't stop the rest | Just two limits. However dull a group has been, and however many of its fetches have failed, its next fetch costs it at most twice MinSample turns. A sample's redirects aren't followed once they've been counted past MaxNesting. | The rule itself, including the sharing of turns and the counting of redirects. |
| 7. A parameter that matters isn't ignored | A parameter only comes to be ignored when two pages that differ in it are the same, as far as is known then (see "When two pages are the same"). Even then it isn't, if a fetched page is known to differ in its words, or in where it or its files lead, from the page that it would be taken to repeat. | That there were MinAgreements such pairs. Recording a page's words, files and links for comparison, which links have yielded, and which of those are copies. That a parameter counts again when a difference shows up later, and which ignored ones are listed. Which names `{token}` stands for, and which first words are read as values. Variants, lookalikes and revisits. |
| 8. A ceiling holds | Nothing is handed out as a page or a sample from a section whose count has reached its ceiling. That count is of the pages handed out from the section's groups, whenever its quota was set. | That only seeds go out as seeds. That a quota stays as it was set, and the list of them in `Summary`. That a floor's pages go out as ordinary ones. |
| 9. Only unwanted endings are `unwanted` | An address is only skipped as `unwanted` if its path ends with one of the crawl's unwanted endings, in capitals or not. | Finding the path in an address, without its query or the `;` part of its name. That every such address is skipped, unless it's a seed or a page's own file. |
| 10. A name may select the page | | The whole rule, within the limits under "What counts as a parameter". |

Four of the rules cover less than you might expect:
- **Rule 1** doesn't cover a page that went out as a file, such as a frame, even if it's also linked. Its pictures may be left out (see "Files that embed files").
- **Rule 6** doesn't hold for some pages that share a program with a trap (see "Which addresses may share a group"), or for some kinds of session id (see "Copies that are never the same").
- **Rule 7** only knows what has been fetched. Pages whose only difference is in links that are skipped, such as unwanted ones, can pass for the same. And if a site with a session id looks different on each visit, a translation can't be told from another visit, so `lang` may be listed though its pages are fetched. Very rarely, a catalog's `id` is listed too, though every document is fetched. That was seen with nested frames, a token on each of their addresses, and many fetches in flight that were reported newest first.
- **Rule 8** goes by groups' names, and not by addresses. A ceiling on `a.test/town/life/cal/` doesn't stop pages there that are in the catch-all `a.test/town/life/**/{n}`.

It's also proved that no crawl starts with a setting that's out of range, or with a bad ending. That good settings are taken, and which bad one is named, is only tested.

A quota, a seed or an allowance is proved to be refused exactly when the table under "Steer a crawl" says, and then nothing changes. Reading a section's site, and which error is returned, are only tested. An added seed is proved to have gone out or to be in line for good, and nothing on its site is still skipped as `other_site`. The order of that site's addresses, and their credit, are only tested.

This is what's proved of an address that's skipped, for each reason:
- `not_web`, `malformed` and `other_site`: the link was read that way when it was first found, or its site is no seed's.
- `nested_too_deeply`: it was found more than MaxNesting steps beyond a page's own file.
- `dull_files`: its family has had its sample. `endless_files`: its family was ended, and over 100 deep files of some site have led on. That one doesn't wait for a sample.
- `set_aside` and `repeat`: it isn't a seed, its group's run of dull pages is at least MinSample, and no section that covers the group is under its floor.
- `over_quota`: it's a waiting page and not a seed, and a section that covers its group has reached its ceiling.
- `unwanted`: it has one of the endings, as rule 9 says.
- `fetch_failed`: it was given up. `allowance_spent`: it's waiting, and the whole allowance is spent.

## How the rest is tested
- tests/rules.tests audits rules 1 to 6, each reason and the counts of what was left out, on crawls of a web that answers at random, with fetches that overlap and fail. For rule 6, a run of good pages has to get through an endless web. It also audits crawls with a curator who sets quotas, adds seeds and changes the allowance at random, and keeps its own count of each section for rule 8. With unwanted endings, it expects just those addresses to be left out that are neither seeds nor a page's own files.
- tests/crowding.tests draws sites with session ids whose pages change on each visit, and expects every page. tests/revisits.tests does the same for ids that redirect, and for other spellings of an address.
- tests/filters.tests draws programs that serve both a shop and good pages, and expects every page. tests/downloads.tests does the same for documents behind pages, frames and redirects that look alike, and tests/variants.tests for translations on sites with a session id.
- tests/forums.tests draws forums whose pages are selected by a query's first word or another name, and expects every page.
- tests/folders.tests expects the same crawl of a random web whether its parameters are in folders or in the query.
- tests/in_flight.tests draws books with copies of each chapter, and expects no known copy to go out while its page is in flight.
- tests/credit.tests draws trees of pages, and expects just those on the way to new material to have yielded.
- Other tests cover shapes, families of files, the measuring of new material, each group's share of the fetches, sampling, stamps, tokens as names, lookalikes, the holding of copies, endings, redirects as the allowance runs out, and the explanation. All of the sites are made up.
- The Go package and the crawler have their own tests, and no proofs.

Indexes and arithmetic are checked at run time, and so is that a page isn't started twice. If a bug fails such a check, the call returns `ErrStopped` and that crawl is lost, but the process goes on.

## Where things are
| Path | What's there |
|-|-|
| frontier.stet, steering.stet, records.stet, summary.stet | The library's calls |
| progress.stet | Why a crawl can't end with an address pending, for the prover |
| core/ | Addresses, endings, shapes, groups, quotas, families, turns, parameters, stamps, session ids, the comparing and holding of copies, and the ledger of addresses |
| tests/ | Whole crawls of made-up sites |
| hosts/go/ | The Go package, and the crawler in cmd/crawl |
