import ./samples { january }

// There are few rates and days, so that lines often meet.
type Small = Int where 0 <= it <= 2
type Start = Int where 1 <= it <= 12
data Drawn { rate: Small, start: Start, extra_days: Small }

test "a card allows a line exactly when none that it has bills another rate on one of its days" (
  drawn: List<Drawn>,
) {
  var card = RateCard.new(), added = List<Line>()
  for one in drawn {
    dates = january(one.start, one.start + 2 * one.extra_days + 1)
    line = Line { destination: "UK", rate: Rate.units(one.rate), dates }
    agrees = added.all(other => other.rate == line.rate or not period.overlap(other.span(), dates))
    expect card.allows(line) == agrees
    if agrees {
      card.add(line)
      added.push(line)
    }
  }
}
