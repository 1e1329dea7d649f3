// Finds the links that are likely to be accidents of naming.
//
// If one script turns data/{hole}.csv into data/{hole}_clean.csv, and another turns that into
// data/{hole}_stats.csv, then the first may seem to read what the second writes. Only the user can
// say that it doesn't.
import graph
import ./own_results
import ./survey { Feed, Survey }

fn on_circles(survey: Survey, feeds: [Feed]) -> List<Feed> {
  edges: List<(Int, Int)> =
    feeds.map(feed => (Int(survey.writes[feed.write].script), Int(feed.consumer.script(survey))))
  links = graph.Graph.from_edges(survey.scripts.size, edges) else panic("each use has a script")
  circles = links.cycles()
  feeds.filter(feed => {
    circle = circles[feed.consumer.script(survey)] else return false
    circles[survey.writes[feed.write].script] == circle
  })
}

// Whether the consumer has files to account for it without the write. A read also has to fit the
// write only because a blank takes in some of the write's fixed text.
fn may_be_accident(survey: Survey, feed: Feed) -> Bool {
  match feed.consumer {
    :reading(position) => {
      reading = survey.reads[position]
      survey.writes[feed.write].access.pattern.fixed_size() > reading.access.pattern.fixed_size()
        and reading.files.any(file => own_results.is_original(survey, file, reading))
    }
    :finder(position) =>
      survey.finders[position].files.any(file => not survey.writers[file].has(feed.write))
  }
}

// The feeds on a circle that may be accidents. A search's only counts if the circle is still there
// without the reads that do.
pub fn suspects(survey: Survey) -> Set<Feed> {
  feeds = survey.feeds()
  reads = on_circles(survey, feeds.filter(feed => feed.consumer is :reading(_)))
  var found = Set.of(reads.filter(feed => may_be_accident(survey, feed)))

  left = on_circles(survey, feeds.filter(feed => not found.has(feed)))
  found.extend(left.filter(feed => feed.consumer is :finder(_) and may_be_accident(survey, feed)))
  found
}
