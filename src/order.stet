// Puts scripts in an order in which they can be run.
import graph

// The consumer may read what the producer writes.
pub data Link { producer: Size, consumer: Size }

pub type Ordering =
  | ordered(List<Size>)
  | stuck(List<Size>)  // scripts that each wait for another of them, so that none can be first

// Links to or from a script that isn't among `scripts` don't count.
pub fn arrange(scripts: [Size], links: [Link]) -> Ordering {
  claim if result is :ordered(order) { is_permutation(order, scripts) }

  // **Producers first.** No script comes before one that feeds it.
  claim if result is :ordered(order) {
    every i in 0..order.size {
      every j in 0..order.size {
        if links.has(Link { producer: order[i], consumer: order[j] }) { i < j }
      }
    }
  }

  // It only gives up if there's no such order.
  claim if result is :stuck(left) {
    left.size > 0 and every script in left {
      scripts.has(script)
        and any link in links { link.consumer == script and left.has(link.producer) }
    }
  }

  var order = List<Size>(), waiting = copy scripts
  while not waiting.is_empty() {
    invariant is_permutation(order + waiting, scripts)

    // What's placed is in order, and nothing that's still waiting feeds it.
    invariant every i in 0..order.size {
      every j in 0..order.size {
        if links.has(Link { producer: order[i], consumer: order[j] }) { i < j }
      }
    }

    invariant every link in links {
      not (waiting.has(link.producer) and order.has(link.consumer))
    }

    blocked = consumers_of(waiting, links)
    next = waiting.find_where(script => not blocked.has(script)) else return :stuck(waiting)
    order.push(waiting.remove(next))
  }

  :ordered(order)
}

fn consumers_of(producers: [Size], links: [Link]) -> Set<Size> {
  claim every script: Size {
    result.has(script)
      == any link in links { link.consumer == script and producers.has(link.producer) }
  }

  among = Set.of(producers)
  var consumers = Set<Size>()
  for link in links {
    if among.has(link.producer) { consumers.add(link.consumer) }
  }

  consumers
}

// Each link's consumer is the next one's producer.
pub type Circle = List<Link> where it.size > 0

// One circle among the scripts that are stuck.
pub fn circle_among(stuck: [Size], links: [Link]) -> Circle {
  edges = links
    .filter(link => stuck.has(link.producer) and stuck.has(link.consumer))
    .map(link => (link.producer, link.consumer))
  :cycle(scripts) = graph.dependency_order(stuck, edges) else panic("each script waits for another")
  List.filled_by(scripts.size, at => Link {
    producer: scripts[at],
    consumer: scripts[(at + 1) % scripts.size],
  })
}
