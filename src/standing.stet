// Answers the reports' questions about how the moorings stand, once every line has been recorded.
// It's a part of the harbor module because it reads the listings, which are private.
part of harbor

pub fn Harbor.has_mooring(self, name: Str) -> Bool { @listings.has(name) }

// A mooring as it stands now: its last inspection's parts, less any that were borrowed since.
pub data Standing { name: Text, fitted: List<PartId>, loans: List<Loan>, left_off: List<LeftOff> }

pub data Loan { label: Text, to: Place, date: Date }

pub fn Loan.message(self) -> Text { "{@label} went to {@to} on {@date}" }

// A part, the label that it had, and the date of the line that no longer lists it.
pub data LeftOff { id: PartId, label: Text, date: Date }

pub fn LeftOff.message(self) -> Text { "{@label} was left off on {@date}" }

// Returns a message for each part that's gone from the mooring.
pub fn Standing.warnings(self) -> List<Text> {
  @loans.map(loan => loan.message()) + @left_off.map(part => part.message())
}

// Some part that the mooring's last line listed is no longer there.
pub spec fn Harbor.has_lent(self, name: Str) -> Bool {
  listings_of(@listings, name).last() is some(listing)
    and any _, id in listing.parts { id < @parts.size and not @parts[id].is_in(name) }
}

// The last listing but one had a part with this label, and the last has neither it nor the label.
spec fn is_left_off(listings: [Listing], part: LeftOff) -> Bool {
  if listings.size < 2 { return false }
  last = listings[listings.size - 1]
  id = listings[listings.size - 2].parts.get(part.label) else return false
  part.id == id
    and part.date == last.date
    and every label, kept in last.parts { label != part.label and kept != id }
}

pub spec fn Harbor.has_left_off(self, name: Str, part: LeftOff) -> Bool {
  is_left_off(listings_of(@listings, name), part)
}

// The standing has all the parts that are in its mooring and no others, loans if any are gone, and
// just the parts that were left off.
pub spec fn Harbor.agrees_with(self, mooring: Standing) -> Bool {
  every id in mooring.fitted { id < @parts.size and @parts[id].is_in(mooring.name) }
    and every id, part in @parts {
      if part.is_in(mooring.name) { mooring.fitted.has(id) }
    }
    and (mooring.loans.size > 0) == @has_lent(mooring.name)
    and every part: LeftOff {
      mooring.left_off.has(part) == @has_left_off(mooring.name, part)
    }
}

// Returns the moorings in order of name, leaving out those that have been lifted.
pub fn Harbor.moorings(self) -> List<Standing> {
  claim every mooring in result { @agrees_with(mooring) }
  claim every part in @parts {
    if part.last().until is none {
      any mooring in result { part.is_in(mooring.name) }
    }
  }

  claim every name: Text {
    if @has_lent(name) {
      any mooring in result { mooring.name == name }
    }
  }

  names = @listings.keys().sorted()
  all = names.map(name => @standing(name))
  prove every id, part in @parts {
    if part.last().until is none {
      any mooring in all { mooring.fitted.has(id) and part.is_in(mooring.name) }
    }
  } by {
    prove names.has(part.last().mooring)
  }

  all.filter(mooring => mooring.fitted.size + mooring.loans.size > 0)
}

pub fn Harbor.standing(self, name: Str) -> Standing {
  claim result.name == name and @agrees_with(result)

  listings = @listings.get(name) else panic("a mooring is known from its inspections")
  listing = listings[listings.size - 1]
  var standing = Standing { name, fitted: [], loans: [], left_off: left_off(listings) }
  for label, id in listing.parts {
    invariant every done, listed in listing.parts {
      _rest.has(done)
        or if @parts[listed].is_in(name) {
          standing.fitted.has(listed)
        } else {
          standing.loans.size > 0
        }
    }

    if @parts[id].is_in(name) {
      standing.fitted.push(id)
    } else {
      next = @parts[id].visits.first_where(visit => visit.date > listing.date)
        else panic("only another mooring can have taken it")
      standing.loans.push(Loan { label, to: next.place(), date: next.date })
    }
  }

  standing
}

// Returns the parts of the last listing but one that the last neither has nor replaces under their
// labels. Going ashore needs no mark, so they may only have been forgotten.
fn left_off(listings: [Listing]) -> List<LeftOff> {
  claim every part: LeftOff { result.has(part) == is_left_off(listings, part) }

  [.., before, last] = listings else return []
  kept = Set.of(last.parts.values())
  var missing = List<LeftOff>()
  for label, id in before.parts {
    invariant every part: LeftOff {
      missing.has(part) == (not _rest.has(part.label) and is_left_off(listings, part))
    }

    if not kept.has(id) and not last.parts.has(label) {
      missing.push(LeftOff { id, label, date: last.date })
    }
  }

  missing
}

// A place on a mooring's last line, and the part that was there, which may since have been lent.
pub data Berth { mooring: Text, entry: Entry, part: PartId }

// Returns the places on the mooring's last line, from the seabed to the buoy.
pub fn Harbor.berths(self, mooring: Str) -> List<Berth> {
  claim every id, part in @parts {
    if part.is_in(mooring) {
      any berth in result { berth.part == id and berth.mooring == mooring }
    }
  }

  listing = @listings.get(mooring)?.last() else panic("a mooring is known from its inspections")
  listing.parts.map((_, id) => {
    visit = @parts[id].visits.last_where(visit => visit.date == listing.date)
      else panic("the listings and the histories say the same")
    Berth { mooring, entry: visit.entry, part: id }
  })
}

pub spec fn Harbor.has_lifted_line(self, mooring: Str, date: Date) -> Bool {
  any listing in listings_of(@listings, mooring) {
    listing.date == date and listing.parts.size == 0
  }
}

pub fn Harbor.was_lifted_on(self, mooring: Str, date: Date) -> Bool {
  claim result == @has_lifted_line(mooring, date)

  listing = @listings.get(mooring)?.get(@listings_before(date, mooring).size) else return false
  listing.date == date and listing.parts.is_empty()
}

// The part came ashore at most so many days before the date, and every line that its mooring has
// had since it was last listed says `lifted`.
pub spec fn Harbor.is_lifted_part(self, id: Int, date: Date, max_days: Int) -> Bool {
  if not (0 <= id < @parts.size) { return false }
  last = @parts[id].last()
  last.until is some(landed)
    and time.days_between(landed, date) <= max_days
    and every listing in listings_of(@listings, last.mooring) {
      listing.date <= last.date or listing.parts.size == 0
    }
}

// A *lifted part* came ashore with a mooring that's still lifted, and hasn't been borrowed since.
// Returns those that did so at most so many days before the date, by mooring, from the seabed up.
pub fn Harbor.lifted_parts(self, date: Date, max_days: Int) -> List<PartId> {
  claim every id: PartId { result.has(id) == @is_lifted_part(id, date, max_days) }

  names = @listings.keys().sorted()
  prove every part in @parts { names.has(part.last().mooring) }
  names.flat_map(mooring => @lifted_parts_of(mooring, date, max_days))
}

fn Harbor.lifted_parts_of(self, mooring: Str, date: Date, max_days: Int) -> List<PartId> {
  claim every id: PartId {
    result.has(id) == (@is_lifted_part(id, date, max_days) and @parts[id].last().mooring == mooring)
  }

  listings = @listings.get(mooring) else panic("a mooring is known from its inspections")
  laid = listings.last_where(listing => not listing.parts.is_empty()) else return []
  prove every listing in listings { listing.date <= laid.date or listing.parts.size == 0 }
  prove every id, part in @parts {
    if @is_lifted_part(id, date, max_days) and part.last().mooring == mooring {
      is_listed(@listings, id, part.last())
        and part.last().date == laid.date
        and laid.parts.get(part.last().entry.label) == id
        and laid.parts.values().has(id)
    }
  }

  prove every label, id in laid.parts {
    @parts[id].was_at(mooring, label, laid.date) and @parts[id].last().date >= laid.date
  }

  prove every id in laid.parts.values() { id < @parts.size and @parts[id].last().date >= laid.date }
  laid.parts.values().filter(id => {
    last = @parts[id].last()
    last.mooring == mooring
      and last.until is some(landed)
      and time.days_between(landed, date) <= max_days
  })
}

// Returns the mooring and the date of the latest line, or none if the logs are empty.
pub fn Harbor.last_line(self) -> (Text, Date)? {
  lines = @listings.map((mooring, listings) => (mooring, listings[listings.size - 1].date))
  lines.max_by(((_, date)) => date)
}
