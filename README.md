# Crawler Trap Avoider

This library chooses which pages a web preservation crawl should fetch next. A crawl can only make so many fetches, and a *trap*, such as an endless calendar or a shop's combinations of filters, can swallow them all. The library notices which parts of a site have stopped giving anything new, spends the fetches elsewhere, and explains what it left out.

It's written in Stet and called from Go. Your crawler does the fetching and the parsing, and reports what it found. Politeness, robots.txt and retries are your crawler's job too.

## Try it
You need Stet, Go 1.24 or later, and a C compiler. These commands build the library, and then use a small crawler to crawl a built-in site that's full of traps. The first one takes a few minutes, since it proves and tests the library too.

    stet release frontier.stet --lib c -o hosts/go/lib
    cd hosts/go
    go run ./cmd/crawl -demo -workers 1

It prints this, with more lines where the dots are. Only the port changes from one run to the next.

```text
Spent 768 of 2,000 fetches.
Addresses: 767 fetched, 0 in flight, 0 pending, 2,601 skipped.

Pages fetched:
    120  127.0.0.1:36203/news/{n}: 120 yielded new material
...
     46  127.0.0.1:36203/calendar/{n}: 12 yielded new material; set aside, as the last 23 didn't
...
Parameters that make no difference:
         session in 127.0.0.1:36203/forum: 28 pairs of pages were the same

Left out:
  2,181  127.0.0.1:36203/shop?*: its group stopped yielding new material
           such as http://127.0.0.1:36203/shop?fabric=0&fit=0
...
```

So the crawl got all 120 news stories, gave up on the calendar once that had run out of events, and skipped 2,181 of the shop's filtered views. The next section explains the words in these lines.

To crawl another site, give its address in place of `-demo`. Only do that to a site of your own, since this crawler doesn't read robots.txt or pause between fetches. `-records` prints a line of JSON about each address, and `-help` lists the other options.

## How it works
**Pages and files.** A crawl starts from some addresses, its *seeds*, and keeps to their sites. It has an *allowance* of fetches. A *page* is something that's linked, and a *file* is something that's embedded, such as a picture, a style or a frame. A page's own files go ahead of any further page.

**New material.** Your crawler reports a *fingerprint* of each page, which is a hash and a size for each block of its content. A page *yields* if it has enough that its site hasn't shown before, or if it leads to a page or a file that has. Otherwise it's *dull*.

**Groups.** An address's *shape* is the address with its particulars left out. A number or a date becomes `{n}`, a page's own name becomes `*`, and parameters lose their values, as in `/calendar/{n}` or `/shop?brand&color`. The pages of one shape on one site are a *group*, and the groups that yield most get most of the fetches. A site has room for only so many shapes, and later ones share a *catch-all* group, such as `/shop?*`.

**Setting aside.** A group is *set aside* once 20 of its pages in a row have been dull. Its other pages are then skipped, apart from an occasional *sample*, which brings the group back if it yields.

**Parameters.** A parameter is *ignored* once enough pairs of pages that differ in it have been *the same*. That means that they have the same words, that their files hold the same, and that neither leads to new material that the other doesn't. The usual example is a session id. A parameter counts again if later pages show that it matters.

**Stamps and tokens.** A page may show another banner on each visit, so that no two copies are the same. A session id is therefore also recognized by addresses alone. A parameter is a *stamp* if most pages that are asked for with one value of it put a new one on their links, or if addresses that differ in it redirect to the same pages. Some sites make up the name instead, as in `?t=6&x17=1`. That's a *token*, and all such names with a digit are learned as one parameter, which is listed as `{token}`. But a query's *first word*, as in `/showthread.php?17-Title`, is read as a value if it has a digit and no `=`, since forums put a thread's number there.

**Copies.** An address that seems to be a copy of a fetched page moves to a group of its own, such as `/forum?{repeats}`. That's judged like any other, so copies cost a sample and don't crowd out the real pages.

| The group | How its addresses differ from a fetched page's |
|-|-|
| `{repeats}` | They differ only in ignored parameters. |
| `{variants}` | They do too, but the site has a session id and they're new in another of those parameters, such as `lang`. |
| `{revisits}` | They differ only in stamps, or in spelling, as by `www.`. |
| `{lookalikes}` | They differ only in parameters that leave a page looking the same, though it may lead elsewhere. |

**Families.** The files that only other files embed, such as a style's fonts, are judged in *families*. A family is what one list of embedded addresses leads to, so all the copies of a "not found" page share one. It's set aside after a run of dull files, or if it seems endless.

NOTES.md has the exact rules.

## Call it from Go
The module is hosts/go. In your go.mod, add `require frontier v0.0.0` and `replace frontier => PATH/hosts/go`. This program crawls an endless calendar, and stops after 25 of its 1,000 fetches.

```go
package main

import (
	"fmt"
	"log"

	"frontier"
)

func main() {
	crawl, err := frontier.New([]string{"https://town.example/"}, frontier.DefaultSettings(1000))
	check(err)
	defer crawl.Close()

	for {
		fetch, err := crawl.Next()
		check(err)
		if fetch == nil {
			break
		}

		// Fetch and parse fetch.Address here. This one is an endless calendar.
		check(crawl.Accept(fetch.ID, frontier.Content{
			Links:       []string{fmt.Sprint("/calendar/", fetch.ID+1)},
			Embedded:    []string{"/style.css"},
			Fingerprint: []frontier.Block{frontier.BlockOf([]byte("No events this month"))},
		}))
	}

	explanation, err := crawl.Explain()
	check(err)
	fmt.Print(explanation)
}

func check(err error) {
	if err != nil {
		log.Fatal(err)
	}
}
```

- Report each fetch once, with `Accept`, `Redirect` or `GiveUp`. Until then it's *in flight*, and any number may be, from any goroutines.
- Copies of a page that's in flight are held back, so ask `Next` again after each report. The crawl is over when it returns nil with nothing in flight. hosts/go/cmd/crawl/fetch.go has such a loop.
- **Fingerprint each paragraph of a page's visible text,** and the whole of any other file. With one block for a whole page, an empty month looks new because of its heading.
- `LookUp` and `Records` say what became of each address, and `Summary` has the explanation as data.

### Settings
| Setting | Default | What it means |
|-|-|-|
| Allowance | | This is the most fetches to hand out, counting files, redirects and failures. |
| MinSample | 20 | A group is set aside once this many of its pages in a row have been dull. |
| MinNewBytes | 100 | It takes this much unseen content to make a page or a file new. With 0, any unseen block does. |
| MinAgreements | 5 | A parameter is ignored once this many pairs of pages have been the same in spite of it. |
| SampleEvery | 50 | A site's set-aside groups get one fetch for every this many of its other pages. |
| ClosingSamples | 3 | When a site has nothing else to fetch, each set-aside group is sampled up to this many times. |
| MaxShapes | 256 | A site has room for this many shapes, before further ones share catch-alls. |
| MaxNesting | 8 | A chain of embedded files or redirects may be this long. |
| Unwanted | None | Addresses with these endings, such as `.mp4`, are skipped on every site. |

No number may be negative or over 2^56, and MinSample, MinAgreements, SampleEvery and MaxShapes can't be 0. An ending is a dot and then 1 to 8 ASCII letters or digits. Otherwise `New` returns `ErrBadSetting`, which names the first bad setting in this table and its range, or quotes the first bad ending.

An address has an ending if the last part of its path, up to any `;`, ends that way, in capitals or not. So `/a.MP4?t=1` has `.mp4`, but `/get?f=a.mp4` and `/a.mp4/` don't. Seeds and a page's own files are fetched whatever their endings. The small crawler takes `-unwanted .mp4`, which may be repeated.

### Steer a crawl
These three calls work at any time, and addresses' records follow at once. They may set a crawl going again after it has ended, so ask `Next` again afterward.

```go
check(crawl.SetQuota("a.test/cal/", frontier.Quota{Ceiling: frontier.Pages(100)}))
check(crawl.AddSeed("https://new.test/"))
check(crawl.SetAllowance(50_000))
```

**A quota** gives a *section* a floor, a ceiling or both. A section covers every group whose name begins with it, now or later, so write it as the explanation does. `a.test/cal/` covers `a.test/cal/{n}`, but `a.test/cal/2027` covers nothing. The section's pages are counted from the start of the crawl, and its files aren't counted. The small crawler takes `-floor SECTION=N` and `-ceiling SECTION=N`.

- While the count is under the floor, none of the section's groups is set aside.
- Once it reaches the ceiling, only seeds go out from the section, and its other pages are skipped as `over_quota`.
- Where sections overlap, every quota applies, and a ceiling beats a floor.
- A new quota for a section replaces the old one, and one with neither number removes it.

**An added seed** goes out like the first ones, even if it had been skipped. Its site becomes one of the crawl's, and the links to it that were skipped as `other_site` wait for their turns. **The allowance** may be anything from what's been spent up to 2^56.

A call that's refused changes nothing.

| Error | Why the call was refused |
|-|-|
| `ErrBadSection` | The section doesn't begin with one of the crawl's sites, as groups name it, and a slash. |
| `ErrBadSetting` | A number is negative or over 2^56, or an allowance is under what's been spent. The error gives its name and range. |
| `ErrFloorAboveCeiling` | A quota's floor is above its own ceiling. |
| `ErrBadSeed` | The seed isn't a whole address. |

## What's proved, and what's only tested
Stet's prover checks claims about the code for every input. Each proof covers every call that returns, and takes contents with the same hash to be the same. All of them rest on some jobs that are only tested: the Go package, that `New` keeps the seeds and settings that you give it, reading a link as the right address, and choosing an address's group or family.

The numbers are those of the rules in NOTES.md. Rules 1, 6, 7, 8 and 10 cover less than you might expect, as "Limits" says below.

| Rule | Proved | Only tested |
|-|-|-|
| 1. A page's files go first. | When a page is accepted, each web address that it embeds is put in line for good, whatever its ending, unless it was already handed out. So is the target if that file redirects afterward, within MaxNesting. No page is handed out while a file is in line. | A file's target is put in line if the file had redirected before the page embedded it. |
| 2. A sample comes first. | No page is reported as set aside, or as a repeat, until MinSample different pages of its own group have been fetched. Redirects count toward that, and failures don't. No file is left out as dull until its family's sample of different files has been fetched. | Those fetches were really dull, and the right pages are credited with new material. |
| 3. Every address is recorded. | Every link, embedded file and redirect that's reported gets a record, and no record is dropped. A record has a reason exactly when it's skipped, and that reason is true in the sense listed below. `GiveUp` records the crawler's words. A report is refused exactly when its fetch isn't in flight, and then changes nothing. | A file's steps from its page are counted rightly, and a repeat really is the same page. A record's `FoundOn`, `LookUp`, and the counts in `Summary` and `Explain` are right. |
| 4. The allowance holds. | No address is handed out twice, and no more are handed out than the allowance, however that's changed. | |
| 5. Nothing is left pending. | If `Next` returns nil with nothing in flight, no address is pending, whatever calls came before. | An address is only held back while a copy of it, or a file of that copy, is in flight. |
| 6. A trap can't stop the rest. | Just two bounds are proved. However dull a group has been, and however many of its fetches have failed, its next fetch costs it at most twice MinSample turns. A sample's redirects aren't followed once they've been counted past MaxNesting. | The rule itself is only tested, including the sharing of turns and the counting of redirects. |
| 7. A parameter that matters isn't ignored. | A parameter only comes to be ignored when two pages that differ in it are the same, as far as is known then. Even then it isn't, if a fetched page is known to differ in its words, or in where it or its files lead, from the page that it would be taken to repeat. | There were MinAgreements such pairs, and a parameter counts again when a difference shows up later. What's compared is recorded rightly, including which links have yielded and which of those are copies. The right parameters are listed. Tokens, first words, variants, lookalikes and revisits are only tested too. |
| 8. A ceiling holds. | Nothing is handed out as a page or a sample from a section whose count has reached its ceiling. That count is of the pages handed out from the section's groups, whenever its quota was set. | Only seeds go out as seeds, and a floor's pages go out as ordinary ones. A quota stays as it was set, and is listed in `Summary`. |
| 9. Only unwanted endings are `unwanted`. | An address is only skipped as `unwanted` if its path ends with one of the crawl's unwanted endings, in capitals or not. | The path is found rightly in an address. Every such address is skipped, unless it's a seed or a page's own file. |
| 10. A name may select the page. | | The whole rule is only tested. |

This is what's proved of an address that's skipped, for each reason:
- `not_web`, `malformed` and `other_site`: The link was read that way when it was first found, or its site is no seed's.
- `nested_too_deeply`: It was found more than MaxNesting steps beyond a page's own file.
- `dull_files`: Its family has had its sample.
- `endless_files`: Its family was ended, and over 100 deep files of some site have led on to further ones. This doesn't wait for a sample.
- `set_aside` and `repeat`: It isn't a seed, its group's run of dull pages is at least MinSample, and no section that covers the group is under its floor.
- `over_quota`: It's a waiting page and not a seed, and a section that covers its group has reached its ceiling.
- `unwanted`: It has one of the endings.
- `fetch_failed`: It was given up.
- `allowance_spent`: It's waiting, and the whole allowance is spent.

It's also proved that no crawl starts with a setting that's out of range, or with a bad ending. That good settings are taken, and which bad one is named, is only tested.

A quota, a seed or an allowance is proved to be refused exactly when the table of errors says, and then nothing changes. Reading a section's site, and which error is returned, are only tested. An added seed is proved to have gone out or to be in line for good, and nothing on its site is still skipped as `other_site`. The order of that site's addresses, and their credit, are only tested.

All of the tests' sites are made up. tests/rules.tests audits the rules on a web that answers at random, with fetches that overlap and fail, and a curator who steers at random. The other files there each crawl one kind of site, such as forums or catalogs. Many of them draw those sites at random, and expect every good page. The Go package and the small crawler have their own tests, and no proofs.

Indexes and arithmetic are checked at run time, and so is that a page isn't started twice. If a bug fails such a check, the call returns `ErrStopped` and that crawl is lost, but the process goes on.

## Limits
### Traps that aren't stopped
- A trap that makes up new text for every page looks like new material. It's never set aside, though its groups only get their share of the fetches. A ceiling stops it.
- A trap's files don't count toward its share. A calendar that always looked new, with 50 freshly addressed icons on each page, left a site's news 96 of 5,000 fetches.
- A ceiling goes by groups' names, and not by addresses (rule 8). One on `a.test/town/life/cal/` doesn't stop pages there that are in the catch-all `a.test/town/life/**/{n}`, and there's no warning.
- A ceiling on a group's whole name, such as `a.test/cal?month&view`, stops counting when its pages move to a group of copies, such as `a.test/cal?{revisits}`. One on `a.test/cal` covers both.

### Good pages that share a group with a trap
These may be set aside along with the trap (rule 6). One program, such as `/index.php`, may serve both a shop and stories, and the first 16 parameters that are new to it get a catch-all each, such as `/index.php?story&*`. That doesn't help in these cases:

- Only a value sets the good pages apart, as in `?do=story&id=1` and `?do=shop&id=1`, or only a new mix of names that the program's shapes already have.
- 16 other new names came first, as from a shop with over 31 filters, or a trap that makes up words for names.
- The program has no shape of its own, because its folder or its site was full before it was found.

Likewise, on a full site, only the first 16 sections that would share a catch-all get a group each. After those, `/reports/annual/` can't be told from `/some-post/feed/`.

### Session ids that aren't recognized
Copies of such a site's pages share a group with its other pages. MinSample of them in a row get that set aside, and most of the site may be lost (rule 6).

- An id isn't a stamp if each link has its own value, if pages pass on the one that they were asked for with, or if most pages have just one link with it, to their own path. That only matters if the pages also look different on each visit, have no fingerprint, or are those of a list that all look alike and can't be told apart.
- An id in a folder is only a parameter if it's written like `/(S(x1))/`, so the one in `/session-x1/topic` isn't.
- Nor is an id in a page's own name, as in `/topic/6/x17` or `/topic/6-x17.html`.
- A name that's used twice is one parameter, so an id can't share its name with what selects the page, as in `/topic;id=x1?id=6` or `/(S(x1))/(S(6))/topic`.
- A token isn't recognized if it has no digit, as in `?t=6&qzx=1`, or if what selects the page has a digit in its name too, as in `?t1=6&x17=1`. A first word is no name, so `?17-Title&x17=1` is fine.
- A token that's a query's first word, as in `/news/flood?x17`, is only a stamp if its pages link two or more of their own shape. That matters if they look different on each visit.

### Forums that may lose pages
- A name that selects the page, and isn't read as a first word, may be mistaken (rule 10). One with a digit, as in `?do=show&17`, `?t17=1` or `/board/3?17`, may be taken for a token if there's a real one too, or if few of a thread's links keep it, as when it only links its forum. Names with no digit, as in `?Title`, use up the program's shapes, and the later threads share a catch-all with their copies.
- Forums and threads of one shape, as in `/index.php?forums/news.1/` and `/index.php?threads/title.17/`, share a group (rule 10). So a run of threads that were already fetched by other addresses can get the forums set aside too.
- A forum with a session id may lose most of its threads if forums and threads are both selected by `?id=`, and a thread only links its forum. 15 of 300 such boards lost pages, and none did with `?f=` and `?t=`.
- A forum whose links have a token and all redirect may lose most of its topics, if several pinned ones end at a login page and fetches overlap. With five such topics, 39 of 320 crawls lost pages, and none did with four, or with an ordinary session id.
- On any site, a page may be lost if the first of its addresses with a session id redirects to a good page, such as the front page, because of a passing error.

### Parameters that are listed wrongly
Rule 7 only knows what has been fetched.

- Pages whose only difference is in links that are skipped can pass for the same. If each `/scan?id=N` only differs in linking its own unwanted `.tif`, `id` is listed and most of them are skipped as `repeat`.
- A parameter stays ignored and listed after it's been seen to select new material, if that's in no more than a tenth of the comparisons. So a forum's rare second pages may be skipped as `repeat`, and `lang` may be listed though translations were fetched.
- If a site with a session id looks different on each visit, a translation can't be told from another visit. So `lang` may be listed there too, though its pages are fetched.
- Very rarely, a catalog's `id` is listed though every document is fetched. That was seen with nested frames, a token on each of their addresses, and many fetches in flight that were reported newest first.

### Files and frames
- A page that went out as a file, such as a frame, isn't owed its pictures, even if it's also linked (rule 1). They may be left out with their family, for their nesting or for their endings.
- A family that's set aside is never sampled. If 200 items frame one viewer, and its first 21 scans are the same placeholder, the rest are lost as `dull_files`.
- A linked download that redirects is lost if a frame happened to embed it first, and its family is then set aside. The same goes for one that's added as a seed while it's in line.
- Adding a site doesn't bring back a page there that a frame both links and embeds, if it was left out as `dull_files`.
- A film that a page embeds is fetched though its ending is unwanted, since it can't be told from a picture. Report it as a link if you don't want it.
- A film that's added as a seed is lost if it redirects, since its target is `unwanted`.

### Size and speed
A crawl is kept in memory, and isn't saved. Each fetched page keeps 16 bytes for each of its links, each of its files, and each of its blocks that's smaller than MinNewBytes. Each page is also checked against every quota of its site.

A large index with filtered views can take minutes. A dull list of 40,000 items, with 20,000 views that had its words and one further item each, took 403 seconds. The large crawls in hosts/go/scale_test.go take about these times:

| Crawl | Time | `go test -run` |
|-|-|-|
| 500 sites, with 1.3 million fetches and 14 million addresses | Up to two minutes, and 4.4 GB | `'LargeCrawl$' -sites 500` |
| A catalog of 200,000 items that look alike | 12 seconds | `LargeCatalog -sites 1000` |
| A forum of 200,000 threads | 10 seconds | `LargeBoard -sites 1000` |
| A million unwanted endings, and 5 million such links | 13 seconds | `ManyUnwanted -sites 500` |
| 10,000 quotas on one site, and 10,000 added sites | 13 seconds | `Steered -sites 500` |

### The small crawler
It only shows how to call the library, and misreads some ordinary HTML.

- It misses `<link href="/site.css" rel="stylesheet">`, `<frame src>` and every link in a page that's served as `application/xhtml+xml`, so those addresses get no record.
- It reads `href="/people/o'brien"` as `/people/o`, and ignores `<base href>`, so it asks for the wrong addresses.
- It records a redirect to `/100%.html` as a failed fetch.

## Where things are
| Path | What's there |
|-|-|
| frontier.stet | The crawl, what's always true of it, and `Next` |
| settings.stet, reports.stet, steering.stet, records.stet, summary.stet | The library's other calls |
| links.stet, files.stet, credit.stet, learning.stet | What a report leads to |
| progress.stet | Why a crawl can't end with an address pending, for the prover |
| core/address, requests, names, endings, shapes | Reading an address, its parameters and its shape |
| core/sites, site, group, copies, turns, holds, quotas | Choosing the next page |
| core/ledger, responses, families, novelty, yields | What became of each address, and what was new |
| core/parameters, learner, stamps, sessions, changes | Learning which parameters make no difference |
| core/compare/ | Telling whether two pages are the same |
| tests/ | Crawls of made-up sites, with their helpers in web.tests and sessions.tests |
| hosts/go/ | The Go package, and the small crawler in cmd/crawl |

`stet prove` checks the proofs, and `stet test --scripts` runs all of the tests, including Go's.
