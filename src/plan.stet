// The plan for rebuilding one result.
import ./ancestry { Ancestry }
import ./feedback { Feed }
import ./order { Link, Ordering }
import ./survey { Conflict, Survey, may_meet }

pub data Plan { ancestry: Ancestry, links: List<Link>, ordering: Ordering }

// Every link counts, and not only those that led to the result, since a script that's run may well
// read more than the result needs.
fn links_of(survey: Survey, ignored: Set<Feed>) -> List<Link> {
  claim every reading in 0..survey.reads.size {
    every write in survey.producers[reading] {
      ignored.has(Feed { write, reading }) or result.has(Link {
        producer: survey.writes[write].script,
        consumer: survey.reads[reading].script,
      })
    }
  }

  var links = Set<Link>()
  for position, reading in survey.reads {
    for write in survey.producers[position] {
      if ignored.has(Feed { write, reading: position }) { continue }
      links.add(Link { producer: survey.writes[write].script, consumer: reading.script })
    }
  }

  links.keys()
}

// `ignored` has the feeds that the user says never happen.
pub fn for_result(survey: Survey, name: Str, ignored: Set<Feed>) -> Plan {
  // **Every producer comes before its consumers.** If one script in the order may write a file
  // that another reads, it's the earlier of the two.
  claim if result.ordering is :ordered(scripts) {
    every write in 0..survey.writes.size {
      every reading in 0..survey.reads.size {
        if may_meet(survey.writes[write], survey.reads[reading])
            and not ignored.has(Feed { write, reading }) {
          every i in 0..scripts.size {
            every j in 0..scripts.size {
              if scripts[i] == survey.writes[write].script
                  and scripts[j] == survey.reads[reading].script {
                i < j
              }
            }
          }
        }
      }
    }
  }

  // No script that was found to be needed is left out of the order.
  claim if result.ordering is :ordered(scripts) {
    every write in result.ancestry.writes { scripts.has(survey.writes[write].script) }
  }

  var search = ancestry.of(survey, name, ignored)
  var found = copy search.found
  needed = Set.of(found.writes.keys().map(write => survey.writes[write].script)).keys().sorted()
  links = links_of(survey, ignored)
  ordering = order.arrange(needed, links)
  if ordering is :ordered(steps) { found.missing = search.all_missing(survey, steps) }
  Plan { ordering, ancestry: found, links }
}

// The conflicts between writes that the result depends on.
pub fn Plan.conflicts(self, survey: Survey) -> List<Conflict> {
  survey.conflicts.filter(
    each => @ancestry.writes.has(each.first) and @ancestry.writes.has(each.second)
  )
}
