// What the invariants of `parse` say of a draft.
part of logbook

spec fn Draft.has(self, entry: Entry) -> Bool {
  match entry {
    :blank => true
    :zone(named) => @zone is some(known) and identical(known, named)
    :period(periods) => @periods == periods
    :seen(span) => any each in @observations { each.is_sighting and each.span == span }
    :quiet(span) => any each in @observations { not each.is_sighting and each.span == span }
    :nightly(hours) => @schedule.nightly == hours
    :window(stretch) => @schedule.windows.has(stretch)
  }
}

spec fn Draft.omits_nothing(self, lines: [Str], now: Int) -> Bool {
  every line in lines { entry_of(line, @zone, now) is some(entry) and @has(entry) }
}

spec fn Draft.invents_nothing(self, lines: [Str], now: Int) -> Bool {
  every entry: Entry {
    if @has(entry) and entry is not :blank { says(lines, @zone, now, entry) }
  }
}
