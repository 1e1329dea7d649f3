// What each command prints.
import ./feedback
import ./layout { Output, Report, has_line_break }
import ./missing
import ./needs { Need }
import ./order { Link }
import ./overwrites { Overwrite }
import ./own_results
import ./plan { Plan }
import ./scripts { Doubt, Script }
import ./stated_originals { Unfound }
import ./survey { Conflict, Feed, Survey }
import ./uses { Use, may_meet }

fn doubt_line(script: Script, doubt: Doubt) -> Text {
  if doubt.line is some(line) {
    "{script.name}:{line} {doubt.message}"
  } else {
    "{script.name} {doubt.message}"
  }
}

// **Nothing that wasn't understood is passed over.**
spec fn flags_doubts(report: Report, scripts: [Script]) -> Bool {
  every script in scripts {
    every doubt in script.doubts { report.flags("Not understood", doubt_line(script, doubt)) }
  }
}

fn add_doubts(edit report: Report, survey: Survey, threats: [Overwrite]) {
  claim flags_doubts(report, survey.scripts)
  claim every each in threats { each.is_sure or flags_overwrite(report, survey, each) }
  claim (old report).parts.is_prefix_of(report.parts)

  report.add_problems(
    "Not understood",
    survey.scripts.flat_map(script => script.doubts.map(doubt => doubt_line(script, doubt)))
      + threats.filter(each => not each.is_sure).map(each => overwrite_line(survey, each)),
  )
}

const overwrites_title = "Originals that would be overwritten"

fn overwrite_line(survey: Survey, threat: Overwrite) -> Text {
  (name, write) =
    (survey.listing.names[threat.file], "{survey.scripts[threat.script].name}:{threat.line}")
  if threat.is_sure { return "{name}, which {write} writes" }
  "{write} may overwrite {name}, since its boreholes can't be worked out"
}

spec fn flags_overwrite(report: Report, survey: Survey, threat: Overwrite) -> Bool {
  report.flags(
    if threat.is_sure { overwrites_title } else { "Not understood" },
    overwrite_line(survey, threat),
  )
}

// **No original that's found to be in danger is passed over.**
spec fn flags_overwrites(report: Report, survey: Survey, threats: [Overwrite]) -> Bool {
  every each in threats { flags_overwrite(report, survey, each) }
}

fn add_overwrites(edit report: Report, survey: Survey, threats: [Overwrite]) {
  claim every each in threats { not each.is_sure or flags_overwrite(report, survey, each) }
  claim (old report).parts.is_prefix_of(report.parts)

  report.add_problems(
    overwrites_title,
    threats.filter(each => each.is_sure).map(each => overwrite_line(survey, each)),
  )
}

fn place(survey: Survey, use: Use) -> Text { "{survey.scripts[use.script].name}:{use.access.line}" }

// The pattern, and how many of the folder's files it matches.
fn with_count(use: Use) -> Text {
  count = if use.access.is_outside {
    "outside the folder"
  } else {
    use.files.size.with_noun("file", "files")
  }

  "{use.access.pattern.text()} (line {use.access.line}, {count})"
}

fn read_line(survey: Survey, position: Size) -> Text {
  line = "reads {with_count(survey.reads[position])}"
  names = survey.producers[position].map(write => survey.scripts[survey.writes[write].script].name)
  if names.is_empty() { line } else { "{line} from {Set.of(names).keys().join(", ")}" }
}

pub fn scan(survey: Survey) -> Report {
  claim flags_doubts(result, survey.scripts)

  var lines = List.filled(survey.scripts.size, List<Text>())
  for position, reading in survey.reads { lines[reading.script].push(read_line(survey, position)) }
  for write in survey.writes { lines[write.script].push("writes {with_count(write)}") }

  var report = Report.new()
  for position, script in survey.scripts { report.add_section(script.name, lines[position]) }
  add_doubts(edit report, survey, [])
  report
}

fn conflict_line(survey: Survey, conflict: Conflict) -> Text {
  claim result.starts_with(place(survey, survey.writes[conflict.first]))
  claim result.contains(place(survey, survey.writes[conflict.second]))

  (first, second) = (survey.writes[conflict.first], survey.writes[conflict.second])
  pair = "{place(survey, first)} and {place(survey, second)}"
  if first.access.pattern.is_exact() and first.access.pattern == second.access.pattern {
    return "{pair} both write {first.access.pattern.text()}"
  }

  name = survey.example(conflict) else "the same file"
  "{pair} may both write {name}, as {first.access.pattern.text()} and {second.access.pattern.text()}"
}

fn add_conflicts(edit report: Report, survey: Survey, conflicts: [Conflict]) {
  claim every conflict in conflicts { report.flags("Conflicts", conflict_line(survey, conflict)) }
  claim (old report).parts.is_prefix_of(report.parts)

  report.add_problems("Conflicts", conflicts.map(conflict => conflict_line(survey, conflict)))
}

pub fn check(survey: Survey) -> Report {
  // **Every conflict is reported.**
  claim every first in 0..survey.writes.size {
    every second in first + 1..survey.writes.size {
      if may_meet(survey.writes[first], survey.writes[second]) {
        result.flags("Conflicts", conflict_line(survey, Conflict { first, second }))
      }
    }
  }

  claim flags_missing(result, survey, missing.in_folder(survey))
  claim flags_overwrites(result, survey, overwrites.find(survey, none))
  claim flags_doubts(result, survey.scripts)

  absent = survey.writes.filter(write => write.files.is_empty() and not write.access.is_outside)

  listed = to_list(survey, missing.in_folder(survey), missing.unfound_in_folder(survey))
  threats = overwrites.find(survey, none)

  var report = Report.new()
  add_conflicts(edit report, survey, survey.conflicts)
  add_missing(edit report, survey, listed)
  add_overwrites(edit report, survey, threats)
  add_doubts(edit report, survey, threats)
  if not report.has_problems() { report.add_remark("No problems were found.") }
  report.add_section(
    "Outputs that aren't there",
    absent.map(write => "{write.access.pattern.text()}, which {place(survey, write)} writes"),
  )
  report.add_section("Files that no script uses", survey.unclaimed())
  add_optional(edit report, survey, listed)
  report
}

pub data UnknownResult {}

fn names_of(need: Need) -> Text {
  // A form in which a wildcard is empty, such as raw/.csv, would only puzzle the reader.
  blanks = need.forms.map(form => form.pieces.size - form.fixed_size())
  shown = need.forms.filter(form => form.pieces.size - form.fixed_size() == blanks.max())
  shown.map(form => form.text()).sorted().join(" or ")
}

fn need_line(survey: Survey, need: Need) -> Text {
  "{names_of(need)}, which {place(survey, survey.reads[need.reading])} reads"
}

fn need_lines(survey: Survey, needs: [Need]) -> List<Text> {
  claim every need in needs { result.has(need_line(survey, need)) }
  claim every line in result {
    any need in needs { line == need_line(survey, need) }
  }

  Set.of(needs.map(need => need_line(survey, need))).keys()
}

// The needs that get a line, sorted by whether their reads can do without their files.
data Listed { required: List<Need>, optional: List<Need>, unfound: List<Unfound> }

spec fn Listed.tells_of(self, survey: Survey, needs: [Need]) -> Bool {
  missing.tell_of(survey, @required + @optional, needs)
    and (every need in @required {
      survey.reads.get(need.reading) is some(use) and not use.access.is_optional
    })
    and every need in @optional {
      survey.reads.get(need.reading) is some(use) and use.access.is_optional
    }
}

fn to_list(survey: Survey, needs: [Need], unfound: [Unfound]) -> Listed {
  claim result.tells_of(survey, needs)

  all = missing.by_read(survey, needs, need => names_of(need))
  Listed {
    required: all.filter(need => not survey.reads[need.reading].access.is_optional),
    optional: all.filter(need => survey.reads[need.reading].access.is_optional),
    unfound: missing.still_untold(survey, unfound, all),
  }
}

fn Listed.missing_lines(self, survey: Survey) -> List<Text> {
  claim every need in @required { result.has(need_line(survey, need)) }

  need_lines(survey, @required)
    + @unfound.map(each => "{each.name}, which {survey.scripts[each.script].name} looks for")
}

const optional_title = "Optional inputs that aren't there"

spec fn flags_required(report: Report, survey: Survey, listed: Listed) -> Bool {
  report.shows("Missing inputs", listed.missing_lines(survey))
    and every need in listed.required { report.flags("Missing inputs", need_line(survey, need)) }
}

// Whether its missing and optional inputs are lines for needs that tell of all that are lacking.
spec fn flags_missing(report: Report, survey: Survey, needs: [Need]) -> Bool {
  any listed: Listed {
    listed.tells_of(survey, needs)
      and flags_required(report, survey, listed)
      and report.shows(optional_title, need_lines(survey, listed.optional))
  }
}

fn add_missing(edit report: Report, survey: Survey, listed: Listed) {
  claim flags_required(report, survey, listed)
  claim (old report).parts.is_prefix_of(report.parts)

  report.add_problems("Missing inputs", listed.missing_lines(survey))
}

fn add_optional(edit report: Report, survey: Survey, listed: Listed) {
  claim report.shows(optional_title, need_lines(survey, listed.optional))
  claim report.has_problems() == (old report).has_problems()
  claim (old report).parts.is_prefix_of(report.parts)

  report.add_section(optional_title, need_lines(survey, listed.optional))
}

fn feed_line(survey: Survey, feed: Feed) -> Text {
  write = survey.writes[feed.write]
  consumer = match feed.consumer {
    :reading(position) => "{place(survey, survey.reads[position])} reads"
    :finder(_) => "{survey.scripts[feed.consumer.script(survey)].name} looks for"
  }

  written = "{place(survey, write)} writes {write.access.pattern.text()}"
  "{written}, and {consumer} {feed.consumer.pattern(survey).text()}"
}

fn feeds_behind(survey: Survey, links: [Link], ignored: Set<Feed>) -> List<Feed> {
  feeds = survey.feeds().filter(feed => not ignored.has(feed))
  links.map(
    link => feeds.first_where(feed => plan.link_of(survey, feed) == link)
      else panic("each link comes from a feed")
  )
}

spec fn has_no_repeat(names: [Text]) -> Bool {
  every first in 0..names.size {
    every second in first + 1..names.size { names[first] != names[second] }
  }
}

// Whether each is the name of a file that's there, and none comes twice.
spec fn are_files(survey: Survey, names: [Text]) -> Bool {
  (every name in names { survey.listing.names.has(name) })
    and if has_no_repeat(survey.listing.names) { has_no_repeat(names) }
}

// Any file that a merge finds may be an original, apart from the one that it's asked to write.
fn input_lines(survey: Survey, chosen: Plan) -> List<Text> {
  claim every file in chosen.ancestry.originals {
    result.has(survey.listing.names[file])
      or (survey.listing.names[file] == chosen.wanted and own_results.is_merged_into(survey, file))
  }

  claim are_files(survey, result)

  files = chosen.ancestry.originals.keys().sorted()
  proof permutation_distinct(chosen.ancestry.originals.keys(), files, file => file)
  files
    .filter(
      file => survey.listing.names[file] != chosen.wanted
        or not own_results.is_merged_into(survey, file)
    )
    .map(file => survey.listing.names[file])
}

fn step_line(number: Int, script: Script) -> Text {
  claim result.starts_with("{number}. {script.name}")
  claim if script.home is none and script.expects.is_empty() { result == "{number}. {script.name}" }

  var step = "{number}. {script.name}"
  if script.home is some(home) { step.add(" (run from {home})") }
  for old_path in script.expects { step.add(" (expects {old_path})") }
  step
}

fn step_lines(survey: Survey, scripts: [Size]) -> List<Text> {
  claim result.size == scripts.size
  claim every at, script in scripts { result[at] == step_line(at + 1, survey.scripts[script]) }

  List.filled_by(scripts.size, at => step_line(at + 1, survey.scripts[scripts[at]]))
}

const inputs_title = "Original inputs"
const steps_title = "Scripts to run, in order"

fn add_steps(edit report: Report, survey: Survey, chosen: Plan, scripts: [Size], listed: Listed) {
  claim report.shows("Original inputs", input_lines(survey, chosen))
  claim report.shows("Scripts to run, in order", step_lines(survey, scripts))
  claim flags_required(report, survey, listed)

  report.add_section(inputs_title, input_lines(survey, chosen))
  report.add_section(
    "Inputs outside the folder, not checked",
    need_lines(survey, chosen.ancestry.outside),
  )
  report.add_section(steps_title, step_lines(survey, scripts))
  add_missing(edit report, survey, listed)
}

fn add_assumed(edit report: Report, survey: Survey, chosen: Plan, scripts: [Size]) {
  claim (old report).parts.is_prefix_of(report.parts)

  assumed = chosen.ignored.keys().filter(feed => scripts.has(feed.consumer.script(survey)))
  report.add_section("Assumed to be different files", assumed.map(feed => feed_line(survey, feed)))
}

fn add_circle(edit report: Report, survey: Survey, chosen: Plan, stuck: [Size]) {
  circle = feeds_behind(survey, order.circle_among(stuck, chosen.links), chosen.ignored)
  report.add_problems(
    "There's no order, because these scripts feed each other",
    circle.map(feed => feed_line(survey, feed)),
  )

  suspects = feedback.suspects(survey)
  if circle.any(feed => suspects.has(feed)) {
    report.add_remark("If the names only overlap by accident, try --assume-no-feedback.")
  }
}

// Whether a report has all of a plan: its inputs and steps, or else that there's no order, and its
// conflicts.
spec fn tells(report: Report, survey: Survey, chosen: Plan) -> Bool {
  has_steps = match chosen.ordering {
    :ordered(scripts) => scripts.is_empty()
      or (report.shows("Original inputs", input_lines(survey, chosen))
        and report.shows("Scripts to run, in order", step_lines(survey, scripts))
        and flags_missing(report, survey, chosen.ancestry.missing)
        and flags_overwrites(report, survey, chosen.overwrites(survey)))
    :stuck(_) => report.has_problems() and not report.has_section("Scripts to run, in order")
  }

  has_steps and every conflict in chosen.conflicts(survey) {
    report.flags("Conflicts", conflict_line(survey, conflict))
  }
}

fn plan_for(survey: Survey, name: Str, assume_no_feedback: Bool) -> Plan {
  claim assume_no_feedback or result.ignored.is_empty()

  plan.for_result(
    survey,
    name,
    if assume_no_feedback { feedback.suspects(survey) } else { Set<Feed>() },
  )
}

fn report_on(survey: Survey, chosen: Plan) -> Report {
  claim if succeeds {
    tells(result, survey, chosen) and flags_doubts(result, survey.scripts)
  }

  listed = to_list(survey, chosen.ancestry.missing, chosen.ancestry.unfound)
  threats = chosen.overwrites(survey)

  var report = Report.new()
  match chosen.ordering {
    :ordered([]) => {
      is_understood = survey.scripts.all(script => script.doubts.is_empty())
      if is_understood and not survey.listing.names.has(chosen.wanted) { fail UnknownResult {} }
      report.add_remark("No script was found that writes {chosen.wanted}.")
    }
    :ordered(scripts) => {
      add_steps(edit report, survey, chosen, scripts, listed)
      add_overwrites(edit report, survey, threats)
      add_assumed(edit report, survey, chosen, scripts)
    }
    :stuck(scripts) => add_circle(edit report, survey, chosen, scripts)
  }

  add_conflicts(edit report, survey, chosen.conflicts(survey))

  // Any script that isn't understood may be a producer, so all of them are listed.
  add_doubts(edit report, survey, threats)
  if chosen.ordering is :ordered(_) { add_optional(edit report, survey, listed) }
  report
}

pub fn rebuild(survey: Survey, name: Str, assume_no_feedback: Bool) -> Report {
  claim if succeeds {
    tells(result, survey, plan_for(survey, name, assume_no_feedback))
  }

  claim if succeeds { flags_doubts(result, survey.scripts) }

  report_on(survey, plan_for(survey, name, assume_no_feedback))
}

// A result that no script writes is its own original. At a circle, none is looked for.
fn originals_of(survey: Survey, chosen: Plan) -> List<Text> {
  claim are_files(survey, result)
  claim if chosen.ordering is :ordered(scripts) {
    if scripts.is_empty() {
      result.has(chosen.wanted) == survey.listing.names.has(chosen.wanted)
        and every name in result { name == chosen.wanted }
    } else {
      result == input_lines(survey, chosen)
    }
  }

  match chosen.ordering {
    :ordered([]) => survey.listing.names.filter(name => name == chosen.wanted)
    :ordered(_) => input_lines(survey, chosen)
    :stuck(_) => []
  }
}

const line_breaks_title = "Inputs left out of the list, because their names have line breaks"

// A plan's original inputs, with all that its report has to say apart from those and the steps.
pub fn inputs_only(survey: Survey, name: Str, assume_no_feedback: Bool) -> Output {
  // **The list can be handed on as it is.**
  claim if succeeds {
    result is :list(listed, _)
      and are_files(survey, listed)
      and every each in listed { not each.bytes.has('\n') and not each.bytes.has('\r') }
  }

  // **No input is left out in silence.**
  claim if succeeds {
    result is :list(listed, told)
      and every each in originals_of(survey, plan_for(survey, name, assume_no_feedback)) {
        listed.has(each) or (has_line_break(each) and told.flags(line_breaks_title, each))
      }
  }

  // **Nor is any of the plan's problems.**
  claim if succeeds {
    result is :list(_, told)
      and every part in report_on(survey, plan_for(survey, name, assume_no_feedback)).parts {
        if part is :section(section) and section.is_problem {
          told.parts.has(part) and result.has_problems()
        }
      }
  }

  chosen = plan_for(survey, name, assume_no_feedback)
  names = originals_of(survey, chosen)

  var notes = report_on(survey, chosen).without([inputs_title, steps_title])
  notes.add_problems(line_breaks_title, names.filter(each => has_line_break(each)))
  :list(names.filter(each => not has_line_break(each)), notes)
}
