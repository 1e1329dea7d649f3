// What each command prints.
import printf
import ./ancestry { Ancestry }
import ./feedback
import ./missing
import ./order { Link }
import ./plan
import ./reader { Doubt }
import ./scripts { Script }
import ./survey { Conflict, Feed, Need, Survey, Use }

pub type Report { pub readonly text: Text = "", pub readonly has_problems: Bool = false }

// Names come from the folder, so they mustn't be able to start a line or move the cursor.
fn Report.add_line(edit self, line: Str) { @text.add("{printf.replace_control_chars(line)}\n") }

fn Report.add_section(edit self, title: Str, lines: [Text]) {
  if lines.is_empty() { return }
  if not @text.is_empty() { @add_line("") }
  @add_line("{title}:")
  for line in lines { @add_line("  {line}") }
}

fn Report.add_problems(edit self, title: Str, lines: [Text]) {
  @add_section(title, lines)
  if not lines.is_empty() { @has_problems = true }
}

fn doubt_line(script: Script, doubt: Doubt) -> Text {
  if doubt.line is some(line) {
    "{script.name}:{line} {doubt.message}"
  } else {
    "{script.name} {doubt.message}"
  }
}

fn Report.add_doubts(edit self, scripts: [Script]) {
  @add_problems(
    "Not understood",
    scripts.flat_map(script => script.doubts.map(doubt => doubt_line(script, doubt))),
  )
}

fn place(survey: Survey, use: Use) -> Text { "{survey.scripts[use.script].name}:{use.line}" }

// The pattern, and how many of the folder's files it matches.
fn with_count(use: Use) -> Text {
  count = if use.is_outside {
    "outside the folder"
  } else {
    use.files.size.with_noun("file", "files")
  }

  "{use.pattern.text()} (line {use.line}, {count})"
}

fn read_line(survey: Survey, position: Size) -> Text {
  line = "reads {with_count(survey.reads[position])}"
  names = survey.producers[position].map(write => survey.scripts[survey.writes[write].script].name)
  if names.is_empty() { line } else { "{line} from {Set.of(names).keys().join(", ")}" }
}

pub fn scan(survey: Survey) -> Report {
  var lines = List.filled(survey.scripts.size, List<Text>())
  for position, reading in survey.reads { lines[reading.script].push(read_line(survey, position)) }
  for write in survey.writes { lines[write.script].push("writes {with_count(write)}") }

  var report = Report {}
  for position, script in survey.scripts { report.add_section(script.name, lines[position]) }
  report.add_doubts(survey.scripts)
  report
}

fn conflict_line(survey: Survey, conflict: Conflict) -> Text {
  (first, second) = (survey.writes[conflict.first], survey.writes[conflict.second])
  pair = "{place(survey, first)} and {place(survey, second)}"
  if first.pattern.is_exact() and first.pattern == second.pattern {
    return "{pair} both write {first.pattern.text()}"
  }

  name = survey.example(conflict) else "the same file"
  "{pair} may both write {name}, as {first.pattern.text()} and {second.pattern.text()}"
}

fn Report.add_conflicts(edit self, survey: Survey, conflicts: [Conflict]) {
  @add_problems("Conflicts", conflicts.map(conflict => conflict_line(survey, conflict)))
}

pub fn check(survey: Survey) -> Report {
  absent = survey.writes.filter(write => write.files.is_empty() and not write.is_outside)

  var report = Report {}
  report.add_conflicts(survey, survey.conflicts)
  report.add_missing(survey, missing.in_folder(survey))
  report.add_doubts(survey.scripts)
  if not report.has_problems { report.add_line("No problems were found.") }
  report.add_section(
    "Outputs that aren't there",
    absent.map(write => "{write.pattern.text()}, which {place(survey, write)} writes"),
  )
  report.add_section("Files that no script uses", survey.unclaimed())
  report
}

pub data UnknownResult {}

fn names_of(need: Need) -> Text {
  // A form in which a wildcard is empty, such as raw/.csv, would only puzzle the reader.
  blanks = need.forms.map(form => form.pieces.size - form.fixed_size())
  shown = need.forms.filter(form => form.pieces.size - form.fixed_size() == blanks.max())
  shown.map(form => form.text()).sorted().join(" or ")
}

fn need_line(survey: Survey, need: Need) -> Text {
  "{names_of(need)}, which {place(survey, survey.reads[need.reading])} reads"
}

fn need_lines(survey: Survey, needs: [Need]) -> List<Text> {
  Set.of(needs.map(need => need_line(survey, need))).keys()
}

fn Report.add_missing(edit self, survey: Survey, needs: [Need]) {
  listed = missing.by_read(survey, needs).flat_map(group => group.sorted_by(need => names_of(need)))
  @add_problems("Missing inputs", need_lines(survey, listed))
}

fn feed_line(survey: Survey, feed: Feed) -> Text {
  write = survey.writes[feed.write]
  consumer = match feed.consumer {
    :reading(position) => "{place(survey, survey.reads[position])} reads"
    :finder(_) => "{survey.scripts[feed.consumer.script(survey)].name} looks for"
  }

  written = "{place(survey, write)} writes {write.pattern.text()}"
  "{written}, and {consumer} {feed.consumer.pattern(survey).text()}"
}

fn feeds_behind(survey: Survey, links: [Link], ignored: Set<Feed>) -> List<Feed> {
  feeds = survey.feeds().filter(feed => not ignored.has(feed))
  links.map(
    link => feeds.first_where(feed => plan.link_of(survey, feed) == link)
      else panic("each link comes from a feed")
  )
}

fn Report.add_steps(edit self, survey: Survey, found: Ancestry, scripts: [Size]) {
  originals = found.originals.keys().sorted().map(file => survey.listing.names[file])
  steps = List.filled_by(scripts.size, at => "{at + 1}. {survey.scripts[scripts[at]].name}")
  @add_section("Original inputs", originals)
  @add_section("Inputs outside the folder, not checked", need_lines(survey, found.outside))
  @add_section("Scripts to run, in order", steps)
  @add_missing(survey, found.missing)
}

pub fn rebuild(survey: Survey, name: Str, assume_no_feedback: Bool) -> Report {
  suspects = feedback.suspects(survey)
  ignored = if assume_no_feedback { copy suspects } else { Set<Feed>() }
  chosen = plan.for_result(survey, name, ignored)

  var report = Report {}
  match chosen.ordering {
    :ordered([]) => {
      is_understood = survey.scripts.all(script => script.doubts.is_empty())
      if is_understood and not survey.listing.names.has(name) { fail UnknownResult {} }
      report.add_line("No script was found that writes {name}.")
    }
    :ordered(scripts) => {
      report.add_steps(survey, chosen.ancestry, scripts)
      assumed = ignored.keys().filter(feed => scripts.has(feed.consumer.script(survey)))
      report.add_section(
        "Assumed to be different files",
        assumed.map(feed => feed_line(survey, feed)),
      )
    }
    :stuck(scripts) => {
      circle = feeds_behind(survey, order.circle_among(scripts, chosen.links), ignored)
      report.add_problems(
        "There's no order, because these scripts feed each other",
        circle.map(feed => feed_line(survey, feed)),
      )
      if circle.any(feed => suspects.has(feed)) {
        report.add_line("If the names only overlap by accident, try --assume-no-feedback.")
      }
    }
  }

  report.add_conflicts(survey, chosen.conflicts(survey))

  // Any script that isn't understood may be a producer, so all of them are listed.
  report.add_doubts(survey.scripts)
  report
}
