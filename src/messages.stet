// The wording of the message below the panels.
part of view

// Returns the last change's report, or else a word on the selected name. Each run is a paragraph.
fn message(app: App) -> List<Run> {
  report = app.report else return [status_message(app)]
  outcome_message(app, report.outcome) + news_message(report.news)
}

fn outcome_message(app: App, outcome: Outcome) -> List<Run> {
  match outcome {
    :saved(:mapped) => [styled(good, "Saved. {next_step(app)}")]
    :saved(:removed(group)) => [styled(good, "The mapping to \"{group}\" is removed.")]
    :saved(:already_removed) => [styled(good, "Another run has already removed that mapping.")]
    :saved(:same_names_mapped(tally)) => tally_message(tally)
    :refused(clash) => [styled(bad, "Refused. {clash.explanation()}")]
    :not_saved(reason) => [styled(bad, "Couldn't save the change: {reason}")]
  }
}

fn tally_message(tally: Tally) -> List<Run> {
  count = styled(good, "Names mapped to a group of the same name: {tally.count}.")
  clash = tally.first_refusal else return [count]
  [count, styled(bad, "\"{clash.ours.line.destination}\" is refused. {clash.explanation()}")]
}

fn news_message(news: News) -> List<Run> {
  var sentences = List<Text>()
  if news.replaced is some(group) { sentences.push("It replaces \"{group}\", saved elsewhere.") }
  if news.losses is some(Losses { count, first }) {
    sentences.push("Mappings changed or removed elsewhere: {count}, starting with \"{first}\".")
  }

  sentences.map(sentence => styled(warning, sentence))
}

fn status_message(app: App) -> Run {
  match app.sheet.status(app.line().destination) {
    :refused(_, clash) => styled(bad, "The saved mapping is refused. {clash.explanation()}")
    :group_missing(group) => styled(bad, "The saved group, \"{group}\", no longer exists.")
    :unmapped | :mapped(_, _) => styled(muted, next_step(app))
  }
}

// This follows the message, if the layout has room for it.
fn gap_message(app: App) -> Run? {
  if app.search.is_active() { return none }
  name = app.line().destination
  :mapped(group, some(gap)) = app.sheet.status(name) else return none
  styled(
    warning,
    "\"{name}\" is billed from {gap.start} until {gap.end} (not included),"
      + " when \"{group}\" has no prefix.",
  )
}

fn next_step(app: App) -> Text {
  name = app.line().destination
  if app.search.choice() is some(group) { return "Enter maps \"{name}\" to \"{group}\"." }
  if app.search.is_active() {
    return "Try fewer letters. A space by itself lists every group."
  }

  if not app.is_mapped(app.line()) { return "Type part of a group's name, to map \"{name}\"." }
  if app.has_gap(app.line()) { return "To choose another group, type part of its name." }
  if app.sheet.gap_count() > 0 {
    return "Enter goes to the next name that's unmapped or has a gap."
  }

  if app.mapped_count() == app.name_count() { return "Every name is mapped." }
  "Enter goes to the next unmapped name."
}
