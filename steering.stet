// Lets a curator steer a crawl. Each call works at any time, and may set a crawl going again after
// it has ended. One that's refused changes nothing.

part of frontier

// Changes the most fetches to hand out, counting those that already have been.
export fn Crawl.set_allowance(edit self, allowance: Int) fails Problem {
  claim succeeds == ((old @ledger).spent <= allowance <= 1 << 56)
  claim if fails { identical(self, old self) }
  claim if succeeds { @settings == Settings { ..old @settings, allowance } }
  claim identical(self, Crawl { ..old self, settings: @settings, ledger: @ledger })
  claim @ledger.carries_on(old @ledger) and @ledger.states == (old @ledger).states

  check_range("Allowance", allowance, least: @ledger.spent)
  @settings.allowance = allowance
  @ledger.set_allowance(allowance)
}
