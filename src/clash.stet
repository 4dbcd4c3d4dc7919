// Finds overlapping prefixes that would carry different rates on one day.
//
// A *billing* is a group's entries, each a prefix and a period, with the invoice lines that are
// mapped to it. One line on one entry is a *charge*, and two charges that give a call two rates are
// a *clash*. Thousands of lines may share thousands of prefixes, so the charges are never listed.
// Instead, a search goes through these steps:
//
// 1. It sorts the billings into *tariffs*, within which they needn't be compared (tariffs.stet). A
//    tariff whose lines all agree has a *card* of its rate on each day (rate_card.stet), which
//    tells whether another billing can join it.
// 2. It lists the billings' entries by prefix, in *indexes* (indexes.stet). An index may leave out
//    billings that would only be passed over, which saves time and changes no answer.
// 3. For one billing, it looks up there the prefixes that its own begin with. Two such entries
//    whose periods share a day are a *meeting* (meetings.stet). Rates play no part in this.
// 4. Its meetings with one other billing are an *overlap* (overlap.stet), on whose days it looks
//    for two lines at different rates. Each billing's *schedule* finds those (schedule.stet).
//
// There are two searches. `find_all` gives a clash for every name that has one (clash_search.stet),
// and a *shortlist* chooses its indexes (shortlist.stet). `find_refusals` decides which of Ctrl-N's
// names have to give way (contest.stet).
part clash_search, contest, indexes, meetings, overlap, shortlist, tariffs

import time { Date }
import ./days { Days }
import ./groups { Entry }
import ./invoice { Line, Rate, rate_text }
import ./period { Period }
import ./prefix { begins_with }
import ./rate_card { RateCard }
import ./schedule { Schedule, is_rival }

// An invoice line's rate, put on one entry of the group that its name is mapped to.
pub data Charge { line: Line, entry: Entry }

spec fn Charge.applies_on(self, day: Date) -> Bool {
  @line.counts_on(day) and @entry.period.covers(day)
}

fn Charge.days(self) -> Period? {
  claim every day: Date {
    @applies_on(day) == (result is some(days) and days.covers(day))
  }

  period.common(@line.span(), @entry.period)
}

// The days on which both charges apply.
fn common_days(a: Charge, b: Charge) -> Period? { period.common(try a.days(), try b.days()) }

// Whether a call to this number on this day is billed at the charge's rate.
pub spec fn Charge.prices(self, number: [u8], day: Date) -> Bool {
  begins_with(number, @entry.prefix.bytes) and @applies_on(day)
}

// A group's entries, and the lines that are mapped to it.
pub data Billing { entries: [Entry], schedule: Schedule }

pub spec fn Billing.makes(self, charge: Charge) -> Bool {
  @entries.has(charge.entry) and @schedule.lines.has(charge.line)
}

pub spec fn is_made(charge: Charge, billings: [Billing]) -> Bool {
  any billing in billings { billing.makes(charge) }
}

pub fn conflict(a: Charge, b: Charge) -> Bool {
  // Two charges conflict exactly when they'd bill some call at two rates.
  claim result
    == (a.line.rate != b.line.rate
      and any number: List<u8>, day: Date { a.prices(number, day) and b.prices(number, day) })

  // Between undated lines, only the prefixes' own periods matter.
  claim if a.line.dates is none and b.line.dates is none {
    result
      == (a.line.rate != b.line.rate
        and prefix.overlap(a.entry.prefix, b.entry.prefix)
        and period.overlap(a.entry.period, b.entry.period))
  }

  a.line.rate != b.line.rate
    and prefix.overlap(a.entry.prefix, b.entry.prefix)
    and common_days(a, b) is not none
}

// Two charges that conflict, seen from the name that `ours` belongs to.
pub type Clash { pub readonly ours: Charge, pub readonly theirs: Charge }
  claim conflict(@ours, @theirs)

pub spec fn Clash.is_for(self, name: Str, billings: [Billing]) -> Bool {
  @ours.line.destination == name and is_made(@ours, billings) and is_made(@theirs, billings)
}

// Whether the period has every day that the two charges share, and no other.
spec fn Clash.shares_exactly(self, dates: Period) -> Bool {
  every day: Date {
    dates.covers(day) == (@ours.applies_on(day) and @theirs.applies_on(day))
  }
}

pub fn Clash.shared_dates(self) -> Period {
  claim @shares_exactly(result)

  common_days(@ours, @theirs) else panic("charges that conflict share a day")
}

fn describe(charge: Charge) -> Text {
  "{charge.entry.prefix} is {rate_text(charge.line.rate)} under \"{charge.line.destination}\""
}

// The prefixes and dates come first, so that long names can't push them off the screen.
pub fn Clash.explanation(self) -> Text {
  // The dates are just the shared ones, and each prefix is given with its own rate and name.
  claim every dates: Period {
    (ours, theirs) = (@ours.entry.prefix, @theirs.entry.prefix)
    if @shares_exactly(dates) {
      result
        == "Prefixes {ours} and {theirs} overlap from {dates.start} until {dates.end}"
          + " (not included). {ours} is {rate_text(@ours.line.rate)}"
          + " under \"{@ours.line.destination}\","
          + " but {theirs} is {rate_text(@theirs.line.rate)} under \"{@theirs.line.destination}\"."
    }
  }

  dates = @shared_dates()
  "Prefixes {@ours.entry.prefix} and {@theirs.entry.prefix} overlap from {dates.start} until"
    + " {dates.end} (not included). {describe(@ours)}, but {describe(@theirs)}."
}
