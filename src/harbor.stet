// Works out which piece of metal each entry of each inspection is about.
//
// A mark always refers to how things stood before that day's work. So two moorings can swap parts
// in one day, and it doesn't matter which of their lines is recorded first.
//
// What the reports ask of a finished Harbor is in standing.stet.
part standing

import time { Date }
import ./fields
import ./inspection { Entry, Inspection, Meters, Source }
import ./part { Mismatch, Part, Place, Visit }

// An index into a Harbor's parts.
pub type PartId = Size

// The parts that one inspection listed, by label, from the seabed to the buoy.
data Listing { date: Date, parts: Map<Text, PartId> }

type Listings = Map<Text, List<Listing>>

pub type Harbor {
  pub readonly parts: List<Part> = [],  // in the order that they first appear
  listings: Listings = Map(),           // each mooring's, in date order
}
  claim every _, listings in @listings { listings.size > 0 and is_in_date_order(listings) }

  // The listings and the parts' histories say the same, so a label on a line is just one part.
  claim every mooring, listings in @listings {
    every listing in listings {
      every label, id in listing.parts {
        id < @parts.size and @parts[id].was_at(mooring, label, listing.date)
      }
    }
  }
  claim every id, part in @parts {
    every visit in part.visits { is_listed(@listings, id, visit) }
  }

  // **A part is in the water until a line leaves it out,** and no longer.
  claim every part in @parts {
    (part.last().until is none)
      == (last_inspected(@listings, part.last().mooring) == part.last().date)
  }

  // **Every entry is filed with the part that its mark names.**
  claim every part in @parts {
    every visit in part.visits {
      is_filed_rightly(@listings, part, visit.date, visit.mooring, visit.entry)
    }
  }

spec fn is_in_date_order(listings: [Listing]) -> Bool {
  every later in 0..listings.size {
    every earlier in 0..later { listings[earlier].date < listings[later].date }
  }
}

spec fn listings_of(listings: Listings, mooring: Str) -> [Listing] { listings.get(mooring) else [] }

spec fn is_listed(listings: Listings, id: Int, visit: Visit) -> Bool {
  any listing in listings_of(listings, visit.mooring) {
    listing.date == visit.date
      and listing.parts.get(visit.entry.label) is some(listed)
      and listed == id
  }
}

spec fn last_inspected(listings: Listings, mooring: Str) -> Date? {
  listings_of(listings, mooring).last()?.date
}

// The date of the mooring's last inspection before the given day.
spec fn inspected_before(listings: Listings, mooring: Str, date: Date) -> Date? {
  listings_of(listings, mooring).last_where(listing => listing.date < date)?.date
}

// The part had the source's label at the inspection that the source names.
spec fn is_named(listings: Listings, part: Part, source: Source, date: Date) -> Bool {
  (source.date else inspected_before(listings, source.mooring, date)) is some(then)
    and then < date
    and part.was_at(source.mooring, source.label, then)
}

spec fn is_filed_rightly(
  listings: Listings,
  part: Part,
  date: Date,
  mooring: Text,
  entry: Entry,
) -> Bool {
  opaque
  match entry.origin {
    :same => is_named(listings, part, Source { mooring, label: entry.label }, date)
    :borrowed(source) => is_named(listings, part, source, date)
    :new | :used => true
  }
}

// No inspection that has been recorded is later than the date.
pub spec fn Harbor.is_up_to(self, date: Date) -> Bool {
  every _, listings in @listings {
    every listing in listings { listing.date <= date }
  }
}

// The mooring's latest listing is of this date, and doesn't have the label yet.
spec fn Harbor.awaits(self, date: Date, mooring: Str, label: Str) -> Bool {
  listings_of(@listings, mooring).last() is some(listing)
    and listing.date == date
    and not listing.parts.has(label)
}

// The subject is the label of the entry at fault, or the mooring's name.
pub data Conflict { subject: Text, reason: Reason }

pub type Reason =
  | inspected_twice
  | unmarked
  | moved_away(Place, Date)
  | no_inspection(Source)
  | not_listed(Source, Date)
  | ambiguous(Source, Date, Date)
  | in_use(Place)
  | mismatch(Mismatch)

pub fn Conflict.message(self) -> Text {
  "{@subject} " + match @reason {
    :inspected_twice => "has another inspection on the same day"
    :unmarked => "wasn't in this mooring at its last inspection: mark it new, used or from:"
    :moved_away(place, date) => "went to {place} on {date}, and can't be in two places"
    :no_inspection(source) => "is from {source.mooring}, but the log has no such earlier inspection"
    :not_listed(source, date) => "is from {source.mooring}, which had no {source.label} on {date}"
    :ambiguous(source, before, after) => {
      place = place_of(source)
      "is from {place}, which was just replaced: write from:{place}@{before} for the part that "
        + "came off, or from:{place}@{after} for its replacement"
    }
    :in_use(place) => "is borrowed, but that part was in use as {place}"
    :mismatch(mismatch) => mismatch.message()
  }
}

fn place_of(source: Source) -> Place { Place { mooring: source.mooring, label: source.label } }

pub fn Harbor.new() -> Harbor { Harbor {} }

spec fn Harbor.was_inspected(self, mooring: Str, date: Date) -> Bool {
  opaque
  any listing in listings_of(@listings, mooring) { listing.date == date }
}

// The entry is in some part's history, with so many centimeters of chain below it.
spec fn Harbor.has_entry(self, date: Date, mooring: Str, entry: Entry, below: Int) -> Bool {
  opaque
  any part in @parts {
    any visit in part.visits {
      visit.date == date
        and visit.mooring == mooring
        and visit.entry == entry
        and visit.chain_below.units == below
    }
  }
}

spec fn centimeters_of(entries: [Entry]) -> Int { entries.sum(entry => entry.length.units) }

pub spec fn Harbor.has_recorded(self, inspection: Inspection) -> Bool {
  @was_inspected(inspection.mooring, inspection.date) and every at, entry in inspection.entries {
    below = centimeters_of(inspection.entries[..at])
    @has_entry(inspection.date, inspection.mooring, entry, below)
  }
}

// Nothing that had been recorded has been lost.
pub spec fn Harbor.has_all_of(self, before: Harbor) -> Bool {
  every mooring: Text {
    every date: Date {
      (not before.was_inspected(mooring, date) or @was_inspected(mooring, date))
        and every entry: Entry {
          every below: Int {
            if before.has_entry(date, mooring, entry, below) {
              @has_entry(date, mooring, entry, below)
            }
          }
        }
    }
  }
}

// Inspections have to come in date order. A conflict leaves the line partly recorded, so the
// Harbor is of no use afterward.
pub fn Harbor.record(edit self, inspection: Inspection) {
  proved require @is_up_to(inspection.date) and fields.are_sound(inspection.entries)
  claim @is_up_to(inspection.date)
  claim if succeeds { @has_recorded(inspection) and @has_all_of(old self) }
  claim if (old self).was_inspected(inspection.mooring, inspection.date) { fails }

  (date, mooring) = (inspection.date, inspection.mooring)
  if @listings.get(mooring)?.last() is some(last) and last.date == date {
    fail Conflict { subject: mooring, reason: :inspected_twice }
  }

  @begin_listing(date, mooring)
  var chain_below: Meters = 0
  for at, entry in inspection.entries {
    invariant chain_below.units == centimeters_of(inspection.entries[..at])
    invariant every later in at..inspection.entries.size {
      @awaits(date, mooring, inspection.entries[later].label)
    }

    _ = @fit(date, mooring, entry, chain_below) catch e {
      fail Conflict { subject: entry.label, reason: e }
    }

    chain_below += entry.length
  }
}

// Takes everything off the mooring. The line's entries then put back the parts that it still has.
fn Harbor.begin_listing(edit self, date: Date, mooring: Str) {
  proved require @is_up_to(date)
  proved require every listing in listings_of(@listings, mooring) { listing.date < date }
  claim @is_up_to(date) and @has_all_of(old self) and @was_inspected(mooring, date)
  claim every label: Text { @awaits(date, mooring, label) }

  edit listings = @listings.get_or_insert(mooring, [])
  if listings.last() is some(previous) {
    for _, id in previous.parts {
      invariant every at, before in old @parts {
        identical(@parts[at], before)
          or (before.is_in(mooring) and @parts[at].is_landed(before, date))
      }

      invariant every part in @parts {
        if part.is_in(mooring) { _rest.has(part.last().entry.label) }
      }

      edit part = @parts[id]
      if part.is_in(mooring) { part.take_ashore(date) }
    }
  }

  listings.push(Listing { date, parts: Map() })
  prove has_same_past(@listings, old @listings, date)
  prove every at, part in old @parts {
    every visit in part.visits {
      is_filed_rightly(@listings, @parts[at], visit.date, visit.mooring, visit.entry)
    }
  } by {
    stays_filed(@listings, old @listings, @parts[at], part, date)
  }
}

spec fn Harbor.is_meant(self, part: Part, date: Date, mooring: Str, entry: Entry) -> Bool {
  match entry.origin {
    :same => @is_left_at(part, Place { mooring, label: entry.label }, date)
    :borrowed(source) => @can_lend(part, source, date)
    :new | :used => false
  }
}

// Records an entry in the history of the part that it's about and in today's listing. The code
// has no use for the part's id, which is only returned so that the claims can speak of that part.
fn Harbor.fit(edit self, date: Date, mooring: Str, entry: Entry, chain_below: Meters) -> PartId {
  proved require @is_up_to(date) and @awaits(date, mooring, entry.label)
  proved require every reading in entry.readings { reading.height <= entry.length }
  claim @is_up_to(date)
  claim if succeeds {
    @has_all_of(old self) and @has_entry(date, mooring, entry, chain_below.units)
  }

  claim every label: Text {
    if label != entry.label and (old self).awaits(date, mooring, label) {
      @awaits(date, mooring, label)
    }
  }

  // **A new part inherits nothing.** It gets a history of its own, with only this entry in it.
  claim if entry.origin is :new {
    succeeds and result == old @parts.size and @parts[result].visits.size == 1
  }

  claim if succeeds {
    @parts[result].last().entry == entry and @parts[result].is_in(mooring)
  }

  claim if succeeds {
    every other, part in old @parts { other == result or identical(@parts[other], part) }
  }

  claim if entry.origin is :used { succeeds and result == old @parts.size }

  // Any other entry is accepted exactly if its mark names a part that it matches.
  claim if entry.origin is :same | :borrowed(_) {
    succeeds == any part in old @parts {
      (old self).is_meant(part, date, mooring, entry) and part.matches(date, entry)
    }
  }

  id = match entry.origin {
    :same => @part_left_at(date, Place { mooring, label: entry.label })
    :borrowed(source) => @part_to_borrow(date, source)
    :new | :used => @parts.size
  }

  if entry.origin is :new | :used {
    @parts.push(Part(date, mooring, entry, chain_below))
  } else {
    @parts[id].inspect(date, mooring, entry, chain_below) catch e { fail Reason.mismatch(e) }
  }

  edit listings = @listings.get(mooring) else panic("the line's listing has been begun")
  listings[listings.size - 1].parts[entry.label] = id

  // No earlier entry is from after today, so they all stay rightly filed.
  prove every part in old @parts {
    every visit in part.visits { visit.date <= date }
  }

  prove has_same_past(@listings, old @listings, date)
  prove every at, part in old @parts {
    every visit in part.visits {
      is_filed_rightly(@listings, @parts[at], visit.date, visit.mooring, visit.entry)
    }
  } by {
    stays_filed(@listings, old @listings, @parts[at], part, date)
  }

  prove is_filed_rightly(@listings, @parts[id], date, mooring, entry)
  id
}

fn Harbor.listings_before(self, date: Date, mooring: Str) -> [Listing] {
  claim result.is_prefix_of(listings_of(@listings, mooring))
  claim every at, listing in listings_of(@listings, mooring) {
    (listing.date < date) == (at < result.size)
  }

  listings = @listings.get(mooring) else return []
  listings[..listings.partition_point(listing => listing.date < date)]
}

// The part was in this place at the mooring's last inspection, and hasn't been listed since.
spec fn Harbor.is_left_at(self, part: Part, place: Place, date: Date) -> Bool {
  part.last().place() == place
    and inspected_before(@listings, place.mooring, date) == part.last().date
}

fn Harbor.part_left_at(self, date: Date, place: Place) -> PartId {
  claim if succeeds {
    result < @parts.size and @is_left_at(@parts[result], place, date)
  }

  claim every id, part in @parts {
    if @is_left_at(part, place, date) { succeeds and result == id }
  }

  previous = @listings_before(date, place.mooring).last() else fail Reason.unmarked
  id = previous.parts.get(place.label) else fail Reason.unmarked
  last = @parts[id].last()
  if last.date != previous.date { fail Reason.moved_away(last.place(), last.date) }

  // Without these, the proof takes a long search.
  prove inspected_before(@listings, place.mooring, date) == previous.date
  prove @parts[id].was_at(place.mooring, place.label, previous.date)
  id
}

// The lender's last line replaced the part with this label, which then stayed ashore until today.
spec fn Harbor.is_just_replaced(self, source: Source, date: Date) -> Bool {
  last = inspected_before(@listings, source.mooring, date) else return false
  since = inspected_before(@listings, source.mooring, last) else return false
  any former in @parts {
    former.was_at(source.mooring, source.label, since)
      and every visit in former.visits { visit.date <= since or visit.date >= date }
  }
}

// The source names the part beyond doubt, and it was ashore or in that place this morning.
spec fn Harbor.can_lend(self, part: Part, source: Source, date: Date) -> Bool {
  last = part.last()
  is_named(@listings, part, source, date)
    and (source.date is not none or not @is_just_replaced(source, date))
    and ((last.until is some(until) and until < date)
      or (last.mooring == source.mooring and last.entry.label == source.label))
}

fn Harbor.part_to_borrow(self, date: Date, source: Source) -> PartId {
  claim if succeeds {
    result < @parts.size and @can_lend(@parts[result], source, date)
  }

  claim every id, part in @parts {
    if @can_lend(part, source, date) { succeeds and result == id }
  }

  listings = @listings_before(date, source.mooring)
  at = listings.find_last_where(listing => source.date is none or source.date == listing.date)
    else fail Reason.no_inspection(source)
  proof only_listed_part_was_there(self, source.mooring, at, source.label)
  id = listings[at].parts.get(source.label) else fail Reason.not_listed(source, listings[at].date)

  if at > 0 {
    proof only_listed_part_was_there(self, source.mooring, at - 1, source.label)
  }

  // Just after a replacement, the label could mean either part, and a wrong guess would put the
  // old one's wear on the new one.
  if source.date is none and at > 0 and listings[at - 1].parts.get(source.label) is some(former) {
    since = listings[at - 1].date
    if not @parts[former].visits.any(visit => since < visit.date < date) {
      fail Reason.ambiguous(source, since, listings[at].date)
    }
  }

  // A part that's in the water has to be borrowed from where it is.
  last = @parts[id].last()
  was_ashore = last.until is some(until) and until < date
  if not was_ashore and last.place() != place_of(source) { fail Reason.in_use(last.place()) }
  id
}

// A label on a line is about one part, and no other part was in that place that day.
proof fn only_listed_part_was_there(harbor: Harbor, mooring: Text, at: Int, label: Text) {
  require 0 <= at < listings_of(harbor.listings, mooring).size
  claim every id, part in harbor.parts {
    listing = listings_of(harbor.listings, mooring)[at]
    part.was_at(mooring, label, listing.date)
      == (listing.parts.get(label) is some(listed) and listed == id)
  }
}

// What's recorded on a day doesn't change which inspection came before that day or an earlier one.
spec fn has_same_past(after: Listings, before: Listings, today: Date) -> Bool {
  every mooring: Text {
    every date: Date {
      if date <= today {
        inspected_before(after, mooring, date) == inspected_before(before, mooring, date)
      }
    }
  }
}

// Later work doesn't change which part an entry's mark named.
proof fn stays_filed(after: Listings, before: Listings, longer: Part, part: Part, today: Date) {
  require has_same_past(after, before, today), longer.has_past_of(part)
  claim every visit in part.visits {
    if visit.date <= today
        and is_filed_rightly(before, part, visit.date, visit.mooring, visit.entry) {
      is_filed_rightly(after, longer, visit.date, visit.mooring, visit.entry)
    }
  }
}
