// The plan for rebuilding one result.
import ./ancestry { Ancestry }
import ./order { Link, Ordering }
import ./overwrites { Overwrite }
import ./survey { Conflict, Feed, Survey }
import ./uses { may_meet }

pub data Plan {
  wanted: Text,
  ancestry: Ancestry,
  ignored: Set<Feed>,
  links: List<Link>,
  ordering: Ordering,
}

pub fn link_of(survey: Survey, feed: Feed) -> Link {
  Link { producer: survey.writes[feed.write].script, consumer: feed.consumer.script(survey) }
}

// Every link counts, and not only those that led to the result, since a script that's run may well
// read more than the result needs.
fn links_of(survey: Survey, ignored: Set<Feed>) -> List<Link> {
  claim every feed: Feed {
    if survey.may_feed(feed) and not ignored.has(feed) { result.has(link_of(survey, feed)) }
  }

  var links = Set<Link>()
  for feed in survey.feeds() {
    if not ignored.has(feed) { links.add(link_of(survey, feed)) }
  }

  links.keys()
}

// `ignored` has the feeds that the user says never happen.
pub fn for_result(survey: Survey, name: Str, ignored: Set<Feed>) -> Plan {
  // **Every producer comes before its consumers.** If one script in the order may write a file
  // that another reads, or add a name to what another lists, it's the earlier of the two.
  claim if result.ordering is :ordered(scripts) {
    every feed: Feed {
      if survey.may_feed(feed) and not ignored.has(feed) {
        every i in 0..scripts.size {
          every j in 0..scripts.size {
            if link_of(survey, feed) == Link { producer: scripts[i], consumer: scripts[j] } {
              i < j
            }
          }
        }
      }
    }
  }

  claim result.wanted == name and result.ignored == ignored

  // **Every input is listed.** For each file that the result is made from, the plan has the write
  // that uses it, and the file itself if it's an original.
  claim if result.ordering is :ordered(_) {
    result.ancestry.is_complete(survey, ignored, name.chars.remaining())
  }

  // Nothing is called missing if an original would do for it.
  claim every need in result.ancestry.missing { need.lacks_original(survey) }

  // No script that was found to be needed is left out of the order.
  claim if result.ordering is :ordered(scripts) {
    every write in result.ancestry.writes { scripts.has(survey.writes[write].script) }
  }

  var planner = ancestry.of(survey, name.char_list(), ignored)
  var found = copy planner.found
  needed = Set.of(found.writes.keys().map(write => survey.writes[write].script)).keys().sorted()
  links = links_of(survey, ignored)
  ordering = order.arrange(needed, links)
  if ordering is :ordered(steps) {
    if planner.has_met_circle { panic("scripts that feed each other have no order") }

    spec before = found
    found.missing = planner.all_missing(survey, steps)
    proof ancestry.staying_complete(survey, ignored, name.chars.remaining(), before, found)
  }

  Plan { wanted: name, ordering, ancestry: found, ignored, links }
}

// The conflicts between writes that the result depends on.
pub fn Plan.conflicts(self, survey: Survey) -> List<Conflict> {
  // **A plan keeps its conflicts.** Every two writes that it needs, and that may meet, are listed.
  claim every first in 0..survey.writes.size {
    every second in first + 1..survey.writes.size {
      if @ancestry.writes.has(first)
          and @ancestry.writes.has(second)
          and may_meet(survey.writes[first], survey.writes[second]) {
        result.has(Conflict { first, second })
      }
    }
  }

  survey.conflicts.filter(
    each => @ancestry.writes.has(each.first) and @ancestry.writes.has(each.second)
  )
}

// The stated originals that its steps would overwrite.
pub fn Plan.overwrites(self, survey: Survey) -> List<Overwrite> {
  if @ordering is :ordered(steps) { overwrites.find(survey, steps) } else { [] }
}
