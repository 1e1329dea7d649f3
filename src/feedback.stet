// Finds the links that are likely to be accidents of naming.
//
// If one script turns data/{hole}.csv into data/{hole}_clean.csv, and another turns that into
// data/{hole}_stats.csv, then the first may seem to read what the second writes. Only the user can
// say that it doesn't.
import graph
import ./survey { Survey }

// A write, and another script's read that may see it.
pub data Feed { write: Size, reading: Size }

// The feeds on a circle whose read has original files to account for it, and only fits the write
// because a blank takes in some of the write's fixed text.
pub fn suspects(survey: Survey) -> Set<Feed> {
  var edges = List<(Int, Int)>()
  for position, reading in survey.reads {
    for write in survey.producers[position] {
      edges.push((survey.writes[write].script, reading.script))
    }
  }

  links = graph.Graph.from_edges(survey.scripts.size, edges) else panic("each use has a script")
  circles = links.cycles()

  var feeds = Set<Feed>()
  for position, reading in survey.reads {
    circle = circles[reading.script] else continue
    if not reading.files.any(file => survey.is_original(file, reading)) { continue }
    for write in survey.producers[position] {
      is_fuller = survey.writes[write].pattern.fixed_size() > reading.pattern.fixed_size()
      if is_fuller and circles[survey.writes[write].script] == circle {
        feeds.add(Feed { write, reading: position })
      }
    }
  }

  feeds
}
