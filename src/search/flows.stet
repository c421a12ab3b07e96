// Sends pieces from supplies to the lines that want them, along the links that join the two.

pub data Link { line: Size, supply: Size }

// One step of a path. The line at `gains` takes more from the previous supply, and so takes less
// along `frees`, which leaves `supply` with pieces to send elsewhere.
data Hop { supply: Size, previous: Size, gains: Size, frees: Size }

pub type Flow {
  links: List<Link>,
  links_of_line: List<List<Size>>,
  links_of_supply: List<List<Size>>,
  is_open: List<Bool> = [],
  wanted: List<Int> = [],
  // The pieces on each link.
  pub readonly carried: List<Int> = [],
  // The pieces that the lines still want, in all.
  pub readonly unmet: i128 = 0,
  // How many links it has looked at, over all of its runs.
  pub readonly steps: Int = 0,
  pub readonly max_steps: Int,
  // The path search that last reached each supply.
  reached_in: List<Int>,
  searches: Int = 0,
  hops: List<Hop> = [],
}

pub fn Flow.new(links: [Link], lines: Size, supplies: Size, max_steps: Int) -> Flow {
  var links_of_line = List<List<Size>>.filled(lines, [])
  var links_of_supply = List<List<Size>>.filled(supplies, [])
  for at, link in links {
    links_of_line[link.line].push(at)
    links_of_supply[link.supply].push(at)
  }

  Flow { links, links_of_line, links_of_supply, max_steps, reached_in: List.filled(supplies, 0) }
}

// Starts a run in which each line wants this many pieces, and only the open links carry any.
pub fn Flow.restart(edit self, take wanted: List<Int>, take is_open: List<Bool>) {
  @unmet = wanted.sum(pieces => i128(pieces))
  @wanted = wanted
  @is_open = is_open
  @carried.clear()
  @carried.grow_to(@links.size, 0)
}

// Returns the last hop and the last link of a shortest path to a line that wants more.
fn Flow.find_path(edit self, start: Size) -> (Size, Size)? {
  @searches += 1
  @reached_in[start] = @searches
  @hops.clear()
  @hops.push(Hop { supply: start, previous: 0, gains: 0, frees: 0 })
  var at = 0
  while at < @hops.size {
    for gains in @links_of_supply[@hops[at].supply] {
      @steps += 1
      if not @is_open[gains] { continue }
      line = @links[gains].line
      if @wanted[line] > 0 { return (at, gains) }
      @steps += @links_of_line[line].size
      for frees in @links_of_line[line] {
        supply = @links[frees].supply
        if @carried[frees] == 0 or @reached_in[supply] == @searches { continue }
        @reached_in[supply] = @searches
        @hops.push(Hop { supply, previous: at, gains, frees })
      }
    }

    at += 1
  }

  none
}

// Sends up to `limit` more pieces from this supply, and returns how many it could. Lines may change
// places to take them, but what each other supply sends stays the same. So filling the cheapest
// supplies first gives the cheapest flow. It sends no more once it's out of steps.
pub fn Flow.fill(edit self, supply: Size, limit: Int) -> Int {
  var sent = 0
  while sent < limit and @unmet > 0 and @steps <= @max_steps {
    (last_hop, last_link) = @find_path(supply) else break
    line = @links[last_link].line
    var pieces = min(limit - sent, @wanted[line]), at = last_hop
    while at > 0 {
      pieces = min(pieces, @carried[@hops[at].frees])
      at = @hops[at].previous
    }

    at = last_hop
    while at > 0 {
      hop = @hops[at]
      @carried[hop.frees] -= pieces
      @carried[hop.gains] += pieces
      at = hop.previous
    }

    @carried[last_link] += pieces
    @wanted[line] -= pieces
    @unmet -= pieces
    sent += pieces
  }

  sent
}
