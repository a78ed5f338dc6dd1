// Sums up a crawl: where its allowance went, what it learned and what it left out.

part of frontier

pub data Summary {
  allowance: Int,
  spent: Int,
  // Each discovered address is in one of these four counts.
  fetched: Int,
  in_flight: Int,
  pending: Int,
  skipped: Int,
  // In the order given.
  quotas: List<QuotaCount>,
  groups: List<GroupYield>,
  ignored: List<IgnoredParameter>,
  // The largest comes first, and ties are in the order of discovery.
  omissions: List<Omission>,
}

// `count` is how many of the section's pages have been handed out.
pub data QuotaCount { section: Text, quota: Quota, count: Int }

pub data GroupYield {
  name: Text,
  fetched: Int,
  // How many of those had new material, or led to some.
  productive: Int,
  // How many dull ones have been fetched since the group last yielded anything.
  dull_streak: Int,
  is_set_aside: Bool,
}

// A parameter that makes no difference to the pages in `scope`, as `agreements` pairs have shown.
pub data IgnoredParameter { scope: Text, name: Text, agreements: Int }

// The addresses of one group, or of none, that were skipped for one reason.
pub data Omission { reason: Reason, group: Text?, count: Int, example: Text }

// This visits every address, so it's for occasional use.
export fn Crawl.summary(self) -> Summary {
  var fetched = 0, in_flight = 0, pending = 0, skipped = 0
  var omissions = Map<(Reason, Text?), Omission>()
  for id in 0..@discovered() {
    (status, why) = @standing(id)
    match status {
      :fetched => fetched += 1
      :in_flight => in_flight += 1
      :pending => pending += 1
      :skipped => skipped += 1
    }

    reason = why else continue
    group = @group_name(id)
    edit omission = omissions.get_or_insert_by((reason, group), () => {
      Omission { reason, group, count: 0, example: @ledger.address(id) }
    })

    omission.count += 1
  }

  Summary {
    allowance: @ledger.allowance,
    spent: @ledger.spent,
    fetched,
    in_flight,
    pending,
    skipped,
    quotas: @sections.map(section => @quota_count(section)),
    groups: @group_yields(),
    ignored: @ignored_parameters(),
    omissions: omissions.values().sorted_by(omission => -omission.count),
  }
}

fn Crawl.quota_count(self, section: Str) -> QuotaCount {
  (name, start) = split_section(section)
  own = @sites.by_name[name].quotas.by_start[start]
  QuotaCount { section, quota: own.quota, count: own.count }
}

fn Crawl.group_yields(self) -> List<GroupYield> {
  var yields = List<GroupYield>()
  for site_name, home in @sites.by_name {
    for shape, group in home.groups {
      yields.push(GroupYield {
        name: "{site_name}{shape}",
        fetched: group.fetched,
        productive: group.productive,
        dull_streak: group.dull_streak,
        is_set_aside: group.is_set_aside(),
      })
    }
  }

  yields
}

fn Crawl.ignored_parameters(self) -> List<IgnoredParameter> {
  var ignored = List<IgnoredParameter>()
  for site_name, home in @sites.by_name {
    for finding in home.parameters.findings() {
      scope = "{site_name}{finding.scope}"
      ignored.push(IgnoredParameter { scope, name: finding.name, agreements: finding.agreements })
    }
  }

  ignored
}

// Returns the summary in words, for a curator to read.
export fn Crawl.explain(self) -> Text {
  summary = @summary()
  var text = totals(summary)
  yields = summary.groups.filter(group => group.fetched > 0).sorted_by(group => -group.fetched)
  text.add(titled("Quotas", summary.quotas.map(quota_line)))
  text.add(titled("Pages fetched", yields.map(yield_line)))
  text.add(titled("Parameters that make no difference", summary.ignored.map(ignored_line)))
  text.add(titled("Left out", summary.omissions.map(omission_lines)))
  text
}

fn totals(summary: Summary) -> Text {
  counts = [
    "{summary.fetched.with_commas()} fetched",
    "{summary.in_flight.with_commas()} in flight",
    "{summary.pending.with_commas()} pending",
    "{summary.skipped.with_commas()} skipped",
  ]

  allowance = summary.allowance.with_noun("fetch", "fetches")
  "Spent {summary.spent.with_commas()} of {allowance}.\nAddresses: {counts.join(", ")}.\n"
}

fn titled(title: Str, lines: [Text]) -> Text {
  if lines.is_empty() { "" } else { "\n{title}:\n{lines.join("\n")}\n" }
}

fn quota_line(counted: QuotaCount) -> Text {
  var bounds = List<Text>()
  if counted.quota.floor is some(least) { bounds.push("at least {least.count.with_commas()}") }
  if counted.quota.ceiling is some(most) { bounds.push("at most {most.count.with_commas()}") }
  "{margin(counted.count)}{counted.section}: {bounds.join(", ")}"
}

fn yield_line(group: GroupYield) -> Text {
  line =
    "{margin(group.fetched)}{group.name}: {group.productive.with_commas()} yielded new material"
  if group.is_set_aside {
    "{line}; set aside, as the last {group.dull_streak.with_commas()} didn't"
  } else {
    line
  }
}

fn ignored_line(ignored: IgnoredParameter) -> Text {
  pairs = ignored.agreements.with_noun("pair of pages was", "pairs of pages were")
  "{indent}{ignored.name} in {ignored.scope}: {pairs} the same"
}

fn omission_lines(omission: Omission) -> Text {
  subject = if omission.group is some(group) { "{group}: " } else { "" }
  first = "{margin(omission.count)}{subject}{omission.reason.description}"
  "{first}\n{indent}  such as {printable(omission.example)}"
}

const indent = "         "

fn margin(count: Int) -> Text { "{count.with_commas()}  ".pad_start(indent.size) }

// A malformed link can hold anything, and a data: link can be megabytes long.
fn printable(link: Str) -> Text {
  start = link.first_bytes(200)
  var shown = ""
  for char in start.chars {
    if char.is_unsafe_to_print() or char is '\n' | '\t' {
      shown.push('?')
    } else {
      shown.push_char(char)
    }
  }

  if start.size < link.size { "{shown}..." } else { shown }
}
