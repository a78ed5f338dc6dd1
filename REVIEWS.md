# Reviews

## 2027-01-09, at c3f39e7
Tried, from a Go caller and the small crawler: odd spellings of endings and addresses, 1.6 million random links checked against a separate reading of the ending rule, and strings that are overwritten after a call. Also 4,000 random crawls with extreme settings, quotas and added seeds, each run again with the allowance spent at every report, which changed nothing. Also a page with 300,000 links or files, and links of megabytes. None of that found a fault. Made-up sites found the five below.

Each case has the default settings, one fetch at a time, the seed `https://a.test/` and an allowance of 20,000, unless it says otherwise. Good and dull pages are as in TICKET.md.

### Bugs, worst first
1. **A session token that's written as a parameter's name loses nearly all of a forum.**
   - Input: there are 500 good topics, each the same on every visit. The front page links topic 1, and topic N links topics 1, N-2, N-1 and N+1 where those exist. A link is `/topic.php?t=N&xV=1`, where V counts the pages served so far, as with a form's token or a cache buster.
   - Right: all 500 topics, by rule 6, since this is none of its three limits. With `&sid=xV`, the crawl gets them all in 532 fetches.
   - Seen: it ends after 40 fetches with **4 topics**, and `a.test/topic.php?*&t` is set aside. With 8 in flight it gets 5. It's the same with `?t=N&xV` and `/topic/N?xV`. So it is with the id in the page's own name, as in `/topic/N/xV` or `/topic/N-xV.html`, though the limits only name folders.
2. **Such tokens can make the library take minutes.**
   - Input: the allowance is 1,000,000. The front page links 5,000 good stories six times each, as `/story?id=N&xK=1`, where K runs from 10N to 10N+5. A story has no links, and is the same whatever its token.
   - Right: a second or so. With `&sid=xK`, it takes 0.2 s and 5,122 fetches.
   - Seen: **177 s** for 30,001 fetches, and 5,000 parameters are listed as making no difference. 1,000 stories take 7 s, and 2,000 take 29 s.
3. **Pages that each link a different unwanted file are reported as the same page.**
   - Input: `.tif` is unwanted. The front page links `/scan?id=1` to `/scan?id=100`. Those all have the same words, and each links its own `/full/N.tif`.
   - Right: `id` isn't listed, and no page is a `repeat`, though they may be set aside. README.md says that pages that "may hold or lead to something different, aren't the same". With no unwanted endings, `id` isn't listed, and each page yields.
   - Seen: the explanation says that `id` makes no difference, as "28 pairs of pages were the same". 71 pages are skipped as "the same as a fetched page, but for ignored parameters".
4. **A download that a page links is lost if it redirects, and a frame happened to embed it first.**
   - Input: the front page embeds `/frame` and links the good page `/later`, which links `/report`. The dull frame embeds the dull files `/icon/1` to `/icon/25`, and then `/report`. That redirects to `/report.pdf`, which has 9,000 new bytes.
   - Right: the PDF is fetched, as it is without the frame. NOTES.md says that a file that a page links to isn't left out for being dull.
   - Seen: `/report` is fetched, but `/report.pdf` is skipped as `dull_files`. It's the same if `/report` isn't linked, but is added as a seed while it's in line.
5. **Adding a site doesn't bring back a page there that a frame both links and embeds.**
   - Input: the front page embeds the dull `/frame`. That links the good page `https://b.test/story`, and embeds 25 dull files and then that story. Once the crawl ends, `https://b.test/` is added as a seed.
   - Right: the story is fetched, as it is if that seed is added first. NOTES.md says that an address on one of the crawl's sites that a frame links to isn't left out for being dull.
   - Seen: it stays `dull_files`.

### For the owner to decide
These follow from what README.md, NOTES.md or the code says, but could hurt.

- **Embedded films are fetched though they're unwanted.** With `.mp4` unwanted, 200 talks that each embed a film get all 200 films. The ticket says to skip them. It's the open question in NOTES.md.
- **A film that's added as a seed is lost if it redirects.** The seed `http://a.test/intro.mp4` goes out, but its target `https://a.test/intro.mp4` is `unwanted`.
- **A linked page that's also framed isn't owed its pictures,** though SPEC.md promises them for an accepted page. In a serial of 500 parts that each link and frame the next, every part is accepted, but 103 lose their picture as `endless_files` or `nested_too_deeply`. Such a page also loses a picture whose ending is unwanted.
- **A ceiling misses pages that share a catch-all, with no warning.** With 16 other shapes under `/town/life/`, a ceiling of 10 on `a.test/town/life/cal/` counted 0, while that calendar took 1,983 of 2,000 fetches as `a.test/town/life/**/{n}`.
- **A family that's set aside never gets a second look.** Each of 200 items frames the same viewer, which embeds the relative `scan.jpg`. If the first 21 scans are one placeholder, the other 179 are lost as `dull_files`, though each is new.
- **A trap's files don't count toward its share.** A calendar that always looks new, with 50 cache-busted icons on each page, left an endless run of good news 96 of 5,000 fetches.
- **The small crawler misreads ordinary HTML.** It misses `<link href="/site.css" rel="stylesheet">`, which gets no record, and reads `href="/people/o'brien"` as `/people/o`.
