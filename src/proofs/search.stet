// Why a search that has tried every single cut is minimal.
part of search

// No candidate has been accepted since then.
spec fn Search.stays_at(self, earlier: Search) -> Bool {
  identical(@best, earlier.best) and identical(@run, earlier.run)
}

// The cut gives a program whose digest was rejected.
spec fn Search.rules_out(self, kind: Kind, sites: [Site]) -> Bool {
  opaque

  cuts.are_sites(@best, @run, kind, sites)
    and cuts.apply(@best, @run, kind, sites) returns _
    and @rejected.has(digest_of(cuts.apply(@best, @run, kind, sites)))
}

spec fn Search.rules_out_each(self, kind: Kind) -> Bool {
  every site: Site {
    if cuts.is_site(@best, @run, kind, site) { @rules_out(kind, [site]) }
  }
}

proof fn Search.still_rules_out(self, earlier: Search, kind: Kind) {
  require @stays_at(earlier) and @follows(earlier)
  claim every site: Site {
    if earlier.rules_out(kind, [site]) { @rules_out(kind, [site]) }
  }
}

proof fn Search.ruling_out_is_enough(self) {
  require every kind: Kind { @rules_out_each(kind) }
  claim @is_minimal()

  prove every kind: Kind {
    every site: Site {
      if cuts.is_site(@best, @run, kind, site) {
        cuts.apply(@best, @run, kind, [site]) returns _
          and @is_dead_end(cuts.apply(@best, @run, kind, [site]))
      }
    }
  } by {
    if cuts.is_site(@best, @run, kind, site) { prove @rules_out(kind, [site]) }
  }
}
