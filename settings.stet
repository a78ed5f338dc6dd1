// The settings that a crawl starts with, and the range of each.

part of frontier

export const default_min_sample = 20
export const default_min_new_bytes = 100
export const default_min_agreements = 5
export const default_sample_every = 50
export const default_closing_samples = 3
export const default_max_shapes = 256
export const default_max_nesting = 8

// These can hold any value, so that `Crawl.new` can refuse one that's out of range.
pub data Settings {
  // The most fetches to hand out, counting pages, embedded files and fetches that fail.
  allowance: Int,
  // A group is set aside once this many of its pages in a row have yielded nothing new.
  min_sample: Int = default_min_sample,
  // How much unseen content makes a page or a file new. A calendar's heading shouldn't be enough.
  min_new_bytes: Int = default_min_new_bytes,
  // A parameter is ignored once this many pairs of pages have been the same in spite of it.
  min_agreements: Int = default_min_agreements,
  // A site's set-aside groups get one fetch for every this many of its other pages.
  sample_every: Int = default_sample_every,
  // When a site has nothing else to fetch, each set-aside group is sampled up to this many times.
  closing_samples: Int = default_closing_samples,
  // How many shapes a site has room for, before further ones share catch-alls. A top folder has
  // room for a quarter as many, and a folder inside that, or one page's parameters, a sixteenth.
  max_shapes: Int = default_max_shapes,
  // How many embedded files or redirects may stand between a page and a file that it needs. Files
  // go first, so an endless chain of them would otherwise hold up every page. It's also how many
  // redirects in a row may lead to a page, before further ones count against their group.
  max_nesting: Int = default_max_nesting,
  // The endings, such as ".mp4", of addresses that are skipped on every site.
  unwanted: List<Text> = [],
}

// The setting that README.md calls `name` isn't from `least` to `most`.
pub data BadSetting { name: Text, least: Int, most: Int }

spec fn Settings.is_in_range(self) -> Bool {
  [@allowance, @min_new_bytes, @closing_samples, @max_nesting].all(n => 0 <= n <= 1 << 56)
    and [@min_sample, @min_agreements, @sample_every, @max_shapes].all(n => 1 <= n <= 1 << 56)
    and @unwanted.all(entry => endings.is_ending(entry))
}

// Fails for the first setting that's out of range, in the order of README.md's table.
fn Settings.check(self) fails Problem {
  claim succeeds == @is_in_range()

  check_range("Allowance", @allowance, least: 0)
  check_range("MinSample", @min_sample, least: 1)
  check_range("MinNewBytes", @min_new_bytes, least: 0)
  check_range("MinAgreements", @min_agreements, least: 1)
  check_range("SampleEvery", @sample_every, least: 1)
  check_range("ClosingSamples", @closing_samples, least: 0)
  check_range("MaxShapes", @max_shapes, least: 1)
  check_range("MaxNesting", @max_nesting, least: 0)
  for entry in @unwanted {
    if not endings.is_ending(entry) { fail :bad_ending(entry) }
  }
}

fn check_range(name: Str, value: Int, least: Int) fails Problem {
  claim succeeds == (least <= value <= 1 << 56)

  most = Size.largest()
  if not least <= value <= most { fail :bad_setting(BadSetting { name, least, most }) }
}

fn Settings.policy(self) -> Policy {
  Policy {
    min_sample: @min_sample,
    min_new_bytes: @min_new_bytes,
    min_agreements: @min_agreements,
    max_shapes: @max_shapes,
    sample_every: @sample_every,
    closing_samples: @closing_samples,
  }
}

fn Settings.is_too_deep(self, nesting: Size) -> Bool { nesting - 1 > @max_nesting }
