// Ties the evidence that identify gathers to the rules in filing.stet, which speak of paths.
part of identify

spec fn Sighting.firm_facts(self, source: Source, loans: Loans) -> [Fact] {
  if source is :name { @name } else { @folder.filter(fact => not @is_loan(fact.topic(), loans)) }
}

spec fn Sighting.weak_facts(self, loans: Loans) -> [Fact] {
  @hints + @folder.filter(fact => @is_loan(fact.topic(), loans))
}

spec fn Evidence.has_all_of(self, path: Sighting, loans: Loans) -> Bool {
  (any said in @firm { said.source is :name and said.reading == path.name })
    and (any said in @firm { said.reading == path.firm_facts(:folder, loans) })
    and (any said in @weak { said.reading == path.weak_facts(loans) })
}

spec fn Evidence.is_from(self, paths: [Sighting], loans: Loans) -> Bool {
  (every path in paths { @has_all_of(path, loans) })
    and (every said in @firm {
      any path in paths { said.reading == path.firm_facts(said.source, loans) }
    })
    and (every said in @weak {
      any path in paths { said.reading == path.weak_facts(loans) }
    })
}

spec fn Evidence.is_named(self, topic: Topic) -> Bool {
  any said in @firm {
    said.source is :name and facts.speaks_of(said.reading, topic)
  }
}

spec fn Evidence.is_silent(self, topic: Topic) -> Bool {
  (every said in @firm { not facts.speaks_of(said.reading, topic) })
    and every said in @weak { not facts.speaks_of(said.reading, topic) }
}

spec fn Evidence.gives(self, fact: Fact, topic: Topic) -> Bool {
  facts.is_on(fact, topic)
    and if @is_named(topic) {
      any said in @firm { said.source is :name and said.reading.has(fact) }
    } else {
      (any said in @firm { said.reading.has(fact) }) or any said in @weak { said.reading.has(fact) }
    }
}

spec fn Evidence.allows(self, fact: Fact, topic: Topic) -> Bool {
  every said in @firm { filing.allows(said.reading, fact, topic) }
}

spec fn Evidence.supports(self, fact: Fact, topic: Topic) -> Bool {
  @gives(fact, topic) and @allows(fact, topic)
}

spec fn Evidence.explains(self, verdict: Verdict, topic: Topic) -> Bool {
  if @is_silent(topic) { return filing.has_default(verdict, topic) }
  if topic is :date and filing.has_default(verdict, topic) { return not @is_named(topic) }
  if topic is :date and verdict is :flat(flat) { return @allows(:date(flat.taken), :date) }
  any fact: Fact { filing.has_value(verdict, fact) and @supports(fact, topic) }
}

spec fn Evidence.states(self, fact: Fact, topic: Topic) -> Bool {
  facts.is_on(fact, topic) and any said in @firm { said.reading.has(fact) }
}

spec fn Evidence.is_known(self, topic: Topic) -> Bool {
  any said in @firm { facts.speaks_of(said.reading, topic) }
}

spec fn Evidence.is_clear(self, topic: Topic) -> Bool {
  @is_known(topic) and every a: Fact {
    every b: Fact {
      facts.may_both_hold(a, b) or not (@states(a, topic) and @states(b, topic))
    }
  }
}

spec fn Evidence.is_sound(self, kind: facts.Kind) -> Bool {
  is_implied = kind is :light and @is_silent(:kind) and @is_known(:target)
  (@states(:kind(kind), :kind) or is_implied)
    and not @is_known(:impossible)
    and (every topic: Topic {
      not (topic is :kind | :exposure | :temperature | :filter | :date or facts.is_setting(topic))
        or @is_clear(topic)
        or (@is_silent(topic) and not filing.is_needed(kind, topic))
    })
}

proof fn clear_is_allowed(evidence: Evidence, fact: Fact, topic: Topic) {
  require evidence.is_clear(topic), evidence.states(fact, topic)
  claim every said in evidence.firm { filing.allows(said.reading, fact, topic) }
}

// The values that `identify` works out from a file's paths.
spec fn Evidence.is_gathered(self, paths: [Sighting], raw: [Sighting], loans: Loans) -> Bool {
  (every path in paths { not filing.is_raw(path) or raw.has(path) })
    and (every path in raw { filing.is_raw(path) and paths.has(path) })
    and (every topic: Topic { loans.may_borrow(topic) == filing.may_be_lent(paths, topic) })
    and @is_from(raw, loans)
}

proof fn same_topics(
  evidence: Evidence,
  paths: [Sighting],
  raw: [Sighting],
  loans: Loans,
  topic: Topic,
) {
  require evidence.is_gathered(paths, raw, loans)
  claim evidence.is_named(topic) == filing.is_named(paths, topic)
  claim evidence.is_silent(topic) == filing.is_unmentioned(paths, topic)

  prove every path in raw {
    (facts.speaks_of(path.firm_facts(:folder, loans), topic)
        or facts.speaks_of(path.weak_facts(loans), topic))
      == (facts.speaks_of(path.folder, topic) or facts.speaks_of(path.hints, topic))
  }
}

proof fn same_source(
  evidence: Evidence,
  paths: [Sighting],
  raw: [Sighting],
  loans: Loans,
  fact: Fact,
  topic: Topic,
) {
  require evidence.is_gathered(paths, raw, loans), evidence.gives(fact, topic)
  claim filing.is_given(paths, fact, topic)

  same_topics(evidence, paths, raw, loans, topic)
}

proof fn same_consent(
  evidence: Evidence,
  paths: [Sighting],
  raw: [Sighting],
  loans: Loans,
  fact: Fact,
  topic: Topic,
) {
  require evidence.is_gathered(paths, raw, loans), evidence.allows(fact, topic)
  require facts.is_on(fact, topic)
  claim filing.is_undisputed(paths, fact, topic)

  prove every path in raw {
    filing.allows(path.folder, fact, topic) or filing.is_loan(path, paths, topic)
  } by {
    prove filing.allows(path.firm_facts(:folder, loans), fact, topic)
  }
}

proof fn explained_is_right(
  evidence: Evidence,
  paths: [Sighting],
  raw: [Sighting],
  loans: Loans,
  verdict: Verdict,
  topic: Topic,
) {
  require evidence.is_gathered(paths, raw, loans), evidence.explains(verdict, topic)
  require if verdict is :flat(flat) { filing.is_home_date(paths, flat.taken) }
  claim filing.is_read_rightly(verdict, paths, topic)

  same_topics(evidence, paths, raw, loans, topic)
  prove every fact: Fact {
    if evidence.supports(fact, topic) {
      filing.is_given(paths, fact, topic) and filing.is_undisputed(paths, fact, topic)
    }
  } by {
    same_source(evidence, paths, raw, loans, fact, topic)
    same_consent(evidence, paths, raw, loans, fact, topic)
  }

  if topic is :date and verdict is :flat(flat) and not evidence.is_silent(topic) {
    same_consent(evidence, paths, raw, loans, :date(flat.taken), :date)
  }
}

proof fn light_is_not_lent(verdict: Verdict, paths: [Sighting]) {
  claim if verdict is :light(_) and filing.is_read_rightly(verdict, paths, :kind) {
    not filing.may_be_lent(paths, :date)
  }
}

// The evidence of just the real paths that give a date.
spec fn Evidence.is_from_homes(self, raw: [Sighting], dated: [Sighting], loans: Loans) -> Bool {
  (every path in raw { not filing.is_dated_at_home(path) or dated.has(path) })
    and (every path in dated { filing.is_dated_at_home(path) and raw.has(path) })
    and (any path in raw { filing.is_dated_at_home(path) })
    and @is_from(dated, loans)
}

proof fn homes_give_a_date(homes: Evidence, raw: [Sighting], dated: [Sighting], loans: Loans) {
  require homes.is_from_homes(raw, dated, loans)
  claim homes.is_known(:date)

  prove every path in dated {
    facts.speaks_of(path.name, :date) or facts.speaks_of(path.firm_facts(:folder, loans), :date)
  }
}

proof fn homes_say_no_more(
  evidence: Evidence,
  homes: Evidence,
  raw: [Sighting],
  dated: [Sighting],
  loans: Loans,
) {
  require evidence.is_from(raw, loans), homes.is_from_homes(raw, dated, loans)
  claim every topic: Topic {
    if homes.is_known(topic) { evidence.is_known(topic) }
  }

  claim every fact: Fact {
    if homes.states(fact, :date) { evidence.states(fact, :date) }
  }
}

proof fn given_by_homes(
  homes: Evidence,
  raw: [Sighting],
  dated: [Sighting],
  loans: Loans,
  stamp: stamps.Stamp,
) {
  require homes.is_from_homes(raw, dated, loans), homes.gives(:date(stamp), :date)
  require homes.states(:date(stamp), :date)
  claim filing.is_home_date(raw, stamp)
}

proof fn same_statement(
  evidence: Evidence,
  paths: [Sighting],
  raw: [Sighting],
  loans: Loans,
  fact: Fact,
  topic: Topic,
) {
  require evidence.is_gathered(paths, raw, loans)
  claim evidence.states(fact, topic) == filing.is_stated(paths, fact, topic)

  prove every path in raw {
    if facts.is_on(fact, topic) {
      path.firm_facts(:folder, loans).has(fact)
        == (path.folder.has(fact) and not filing.is_loan(path, paths, topic))
    }
  }
}

proof fn same_clarity(
  evidence: Evidence,
  paths: [Sighting],
  raw: [Sighting],
  loans: Loans,
  topic: Topic,
) {
  require evidence.is_gathered(paths, raw, loans)
  claim evidence.is_known(topic) == filing.is_known(paths, topic)
  claim evidence.is_clear(topic) == filing.is_clear(paths, topic)

  prove every fact: Fact {
    evidence.states(fact, topic) == filing.is_stated(paths, fact, topic)
  } by {
    same_statement(evidence, paths, raw, loans, fact, topic)
  }
}

proof fn same_soundness(
  evidence: Evidence,
  paths: [Sighting],
  raw: [Sighting],
  loans: Loans,
  kind: facts.Kind,
) {
  require evidence.is_gathered(paths, raw, loans), filing.is_sound(paths, kind)
  claim evidence.is_sound(kind)

  same_statement(evidence, paths, raw, loans, :kind(kind), :kind)
  prove every topic: Topic {
    evidence.is_known(topic) == filing.is_known(paths, topic)
      and evidence.is_clear(topic) == filing.is_clear(paths, topic)
      and evidence.is_silent(topic) == filing.is_unmentioned(paths, topic)
  } by {
    same_clarity(evidence, paths, raw, loans, topic)
    same_topics(evidence, paths, raw, loans, topic)
  }
}

proof fn evidence_is_faithful(
  evidence: Evidence,
  paths: [Sighting],
  raw: [Sighting],
  loans: Loans,
  verdict: Verdict,
) {
  require evidence.is_gathered(paths, raw, loans)
  require if verdict is :flat(flat) { filing.is_home_date(paths, flat.taken) }

  claim every topic: Topic {
    if evidence.explains(verdict, topic) { filing.is_read_rightly(verdict, paths, topic) }
  } by {
    explained_is_right(evidence, paths, raw, loans, verdict, topic)
  }

  claim every kind: facts.Kind {
    if filing.is_sound(paths, kind) { evidence.is_sound(kind) }
  } by {
    same_soundness(evidence, paths, raw, loans, kind)
  }

  claim every fact: Fact {
    if evidence.gives(fact, :target) { filing.is_given(paths, fact, :target) }
  }

  claim evidence.is_silent(:target) == filing.is_unmentioned(paths, :target)

  same_topics(evidence, paths, raw, loans, :target)
}
