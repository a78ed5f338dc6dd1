# Reviews

## 2027-01-09, at c3f39e7
Tried, from a Go caller and the small crawler: odd spellings of endings and addresses, 1.6 million random links checked against a separate reading of the ending rule, and strings that are overwritten after a call. Also 4,000 random crawls with extreme settings, quotas and added seeds, each run again with the allowance spent at every report, which changed nothing. Also a page with 300,000 links or files, and links of megabytes. None of that found a fault. Made-up sites found the five below.

Each case has the default settings, one fetch at a time, the seed `https://a.test/` and an allowance of 20,000, unless it says otherwise. Good and dull pages are as in TICKET.md.

### Bugs, worst first
1. **A session token that's written as a parameter's name loses nearly all of a forum.**
   - Input: there are 500 good topics, each the same on every visit. The front page links topic 1, and topic N links topics 1, N-2, N-1 and N+1 where those exist. A link is `/topic.php?t=N&xV=1`, where V counts the pages served so far, as with a form's token or a cache buster.
   - Right: all 500 topics, by rule 6, since this is none of its three limits. With `&sid=xV`, the crawl gets them all in 532 fetches.
   - Seen: it ends after 40 fetches with **4 topics**, and `a.test/topic.php?*&t` is set aside. With 8 in flight it gets 5. It's the same with `?t=N&xV` and `/topic/N?xV`. So it is with the id in the page's own name, as in `/topic/N/xV` or `/topic/N-xV.html`, though the limits only name folders.
2. **Such tokens can make the library take minutes.**
   - Input: the allowance is 1,000,000. The front page links 5,000 good stories six times each, as `/story?id=N&xK=1`, where K runs from 10N to 10N+5. A story has no links, and is the same whatever its token.
   - Right: a second or so. With `&sid=xK`, it takes 0.2 s and 5,122 fetches.
   - Seen: **177 s** for 30,001 fetches, and 5,000 parameters are listed as making no difference. 1,000 stories take 7 s, and 2,000 take 29 s.
3. **Pages that each link a different unwanted file are reported as the same page.**
   - Input: `.tif` is unwanted. The front page links `/scan?id=1` to `/scan?id=100`. Those all have the same words, and each links its own `/full/N.tif`.
   - Right: `id` isn't listed, and no page is a `repeat`, though they may be set aside. README.md says that pages that "may hold or lead to something different, aren't the same". With no unwanted endings, `id` isn't listed, and each page yields.
   - Seen: the explanation says that `id` makes no difference, as "28 pairs of pages were the same". 71 pages are skipped as "the same as a fetched page, but for ignored parameters".
4. **A download that a page links is lost if it redirects, and a frame happened to embed it first.**
   - Input: the front page embeds `/frame` and links the good page `/later`, which links `/report`. The dull frame embeds the dull files `/icon/1` to `/icon/25`, and then `/report`. That redirects to `/report.pdf`, which has 9,000 new bytes.
   - Right: the PDF is fetched, as it is without the frame. NOTES.md says that a file that a page links to isn't left out for being dull.
   - Seen: `/report` is fetched, but `/report.pdf` is skipped as `dull_files`. It's the same if `/report` isn't linked, but is added as a seed while it's in line.
5. **Adding a site doesn't bring back a page there that a frame both links and embeds.**
   - Input: the front page embeds the dull `/frame`. That links the good page `https://b.test/story`, and embeds 25 dull files and then that story. Once the crawl ends, `https://b.test/` is added as a seed.
   - Right: the story is fetched, as it is if that seed is added first. NOTES.md says that an address on one of the crawl's sites that a frame links to isn't left out for being dull.
   - Seen: it stays `dull_files`.

### For the owner to decide
These follow from what README.md, NOTES.md or the code says, but could hurt.

- **Embedded films are fetched though they're unwanted.** With `.mp4` unwanted, 200 talks that each embed a film get all 200 films. The ticket says to skip them. It's the open question in NOTES.md.
- **A film that's added as a seed is lost if it redirects.** The seed `http://a.test/intro.mp4` goes out, but its target `https://a.test/intro.mp4` is `unwanted`.
- **A linked page that's also framed isn't owed its pictures,** though SPEC.md promises them for an accepted page. In a serial of 500 parts that each link and frame the next, every part is accepted, but 103 lose their picture as `endless_files` or `nested_too_deeply`. Such a page also loses a picture whose ending is unwanted.
- **A ceiling misses pages that share a catch-all, with no warning.** With 16 other shapes under `/town/life/`, a ceiling of 10 on `a.test/town/life/cal/` counted 0, while that calendar took 1,983 of 2,000 fetches as `a.test/town/life/**/{n}`.
- **A family that's set aside never gets a second look.** Each of 200 items frames the same viewer, which embeds the relative `scan.jpg`. If the first 21 scans are one placeholder, the other 179 are lost as `dull_files`, though each is new.
- **A trap's files don't count toward its share.** A calendar that always looks new, with 50 cache-busted icons on each page, left an endless run of good news 96 of 5,000 fetches.
- **The small crawler misreads ordinary HTML.** It misses `<link href="/site.css" rel="stylesheet">`, which gets no record, and reads `href="/people/o'brien"` as `/people/o`.

## 2027-01-09, a second look, at e878ba1
The first review's bugs are still there, and aren't repeated here. This one looked at the learning of parameters, at sites that have two awkward things at once, and at the cost of comparing pages.

Tried from a Go caller, with no fault found: 3,000 random forums that mix three spellings of a session id with banners, printable copies, redirects, empty topics, a slow file that fails, and up to 128 fetches reported out of order. Also lifting a ceiling or adding a site after a parameter was wrongly ignored, 41 odd links, 5,000 crawls at once, and memory over 300,000 summaries and refused calls and 100,000 closed crawls.

The settings and pages are as in the first review. A page's *neighbors* are numbers 1, N-2, N-1 and N+1, where those exist. "With a session id" means that the links to numbered pages, but not to `/dl`, `/bar` or a PDF, end in `&sid=xV`, where V counts the fetches so far. It never changes what comes back.

### Bugs, worst first
1. **Documents behind a download page are lost, and their id is said to make no difference.**
   - Input: the front page links `/view?id=1`. `/view?id=N`, up to 500, links its neighbors and then `/dl?id=N`, which links `/doc/N.pdf`. Each PDF has 9,000 new bytes. The `/view` pages all have the same menu and 20-byte heading, and the `/dl` pages all have the menu and another. There's a session id.
   - Right: all 500 PDFs, and only `sid` is listed. Each page has been seen to lead to new material that the others don't, so rule 7 says that `id` isn't ignored. That's what happens if the download page is `/dl/N`, or if it redirects to the PDF.
   - Seen: it ends after 46 fetches with **6 PDFs**, and it's 6 with 8 in flight too. The explanation lists `id in a.test/view`, and calls the rest "the same as a fetched page".
   - With no session id, and a front page that links all 500 in place of the neighbors, every PDF is fetched. But `id` is still listed, as "499 pairs of pages were the same".
2. **So are documents that a page's frame links to.**
   - Input: as in 1, but `/view?id=N` embeds the frame `/bar?id=N` in place of its link to `/dl`. The frames all have the same words, and each links its own `/doc/N.pdf`.
   - Right: all 500 PDFs, and only `sid` is listed, by rule 7. That's what happens if the page has the frame's link itself.
   - Seen: it ends after 46 fetches with **6 PDFs**, or 7 with 8 in flight, and `id` is listed. With no session id and a front page that links all 500, it's again listed with 499 pairs, though each page yielded a PDF of its own.
3. **A session id's copies crowd out a site's translations, or its topics' second pages.**
   - Input: the front page links `/news?id=1`. Story N, up to 500, is good, and links its neighbors and then `/news?id=N&lang=cy`. That has the same links. It's a good page of its own if N is 15, 20, 25 and so on, and else it's the same as the story. There's a session id.
   - Right: all 98 translations, as without the session id. Its copies are an endless part of the site, and this is none of rule 6's three limits. README.md says that such copies "can't crowd out its other pages".
   - Seen: it ends after 535 fetches with **none of the 98**, and says that `lang` makes no difference. Only 14 addresses with `lang` went out, for 7 different stories. It's none with 4 or 8 in flight, too.
   - A forum goes the same way. Each of 500 topics links its neighbors and its own `&page=1`, which is the same page. Topics 12, 15, 18 and so on also link a good `&page=2`. All 163 of those are fetched without a session id, and none with one.
4. **A large index with filtered views takes minutes.**
   - Input: the allowance is 1,000,000. The front page links the dull `/list`, which links the good pages `/item/1` to `/item/40000`, and `/list?letter=1` to `/list?letter=20000`. View K has the same words as `/list`, and links one further good page, `/item/M`, where M is 40,000 + K.
   - Right: about a second. If `/list` is a good page, the same 80,002 fetches take 0.7 s.
   - Seen: **403 s**. Half the size takes 59 s, and a quarter takes 17 s. Every item is fetched.

### For the owner to decide
These follow from what README.md, NOTES.md or the code says, but could hurt.

- **A ceiling on a group's whole name stops counting when its pages move to a group of copies.** `/cal?month=N&view=grid` and `&view=list` each have 120 bytes of their own, and link both views of the next month. With a ceiling of 100 on `a.test/cal?month&view`, the count stopped at 8, and the calendar took 19,991 more fetches as `a.test/cal?{revisits}`.
- **A filter trap loses the articles that the same program serves.** Eight filters on `/index.php`, each page showing five products that were already seen, use up that page's shapes. `/index.php?article=1`, found later, joins `a.test/index.php?*` and is set aside with it. None of a chain of 500 articles is fetched, and all are without the filters. NOTES.md says that a page has one catch-all, but rule 6 doesn't name this limit.
- **A parameter stays listed after it's been seen to select new material,** if that's in no more than a tenth of the comparisons. In the forum of bug 3, with no session id and a second page for every topic after the 50th, a sample found one good second page. The other 449 were still skipped as "the same as a fetched page". In the news site, with no session id and one story in 15 translated, `lang` is listed though 33 translations were fetched. Rule 7 reads as if neither could happen.
- **The small crawler misses more of ordinary sites.** It doesn't see `<frame src>`, or any link in a page that's served as `application/xhtml+xml`, so those addresses get no record. It ignores `<base href>`, and so asks for the wrong pictures. A redirect to `/100%.html` is recorded as a failed fetch.
