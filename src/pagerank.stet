// Personalized PageRank. Interest starts at the reader's papers. At each step 15% of it settles
// where it is, and the rest moves on, shared equally among that paper's links.
//
// Interest crosses a link in either direction, since nothing cites a new draft yet. It's counted in
// whole numbers, whose sums don't depend on the order of the links as floats' do. So two drafts
// that stand alike in the graph get exactly equal scores.
import ./catalog { PaperId }
import ./links { Link }

const all_interest = 1_000_000_000_000_000_000
const settling_percent = 15

// Scores are coarser than the sums behind them, so that what division drops doesn't split a tie.
const interest_per_point = 1_000_000_000

// By then less than a ten-thousandth of the interest is still moving.
const steps = 60

pub type Ranks { settled: List<Int>, link_counts: List<Int> }

// Ranks the papers numbered 1 to `paper_count`.
pub fn Ranks.new(paper_count: Size, links: [Link], seeds: Set<PaperId>) -> Ranks {
  var link_counts = List.filled(paper_count + 1, 0)
  for link in links {
    link_counts[link.citing] += 1
    link_counts[link.cited] += 1
  }

  // A seed that has no links could pass nothing on, so it gets no share.
  starts = seeds.filter(seed => link_counts[seed] > 0)
  var moving = List.filled(paper_count + 1, 0)
  for seed in starts { moving[seed] = all_interest / starts.size }

  var settled = List.filled(paper_count + 1, 0), per_link = List.filled(paper_count + 1, 0)
  for _ in 0..steps {
    for id, count in link_counts {
      if count == 0 { continue }
      settling = moving[id] / 100 * settling_percent
      settled[id] += settling
      per_link[id] = (moving[id] - settling) / count
      moving[id] = 0
    }

    for link in links {
      moving[link.cited] += per_link[link.citing]
      moving[link.citing] += per_link[link.cited]
    }
  }

  Ranks { settled, link_counts }
}

// The paper's share of the reader's interest, in billionths.
pub fn Ranks.score(self, id: PaperId) -> Int {
  (@settled[id] + interest_per_point / 2) / interest_per_point
}

// How much interest the paper sends down each of its links. It has to have some.
pub fn Ranks.flow_per_link(self, id: PaperId) -> Int { @settled[id] / @link_counts[id] }
