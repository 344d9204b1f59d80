// A model of the real harbor, in which a chain is a list of numbered links, a meter apart. A crew
// handles the chains and writes the log, and the program has to work out what happened to each
// link.
import random
import ./inspection { Meters }

type Buoy = Int where 0 <= it < 3
type Position = Int where 0 <= it < 2
data Berth { buoy: Buoy, position: Position }

type Job =
  | turn(Berth)
  | cut(Berth, is_bottom: Bool)
  | replace(Berth)
  | swap(Berth, Berth)
  | refit(Berth, spare: u8)

data Link { number: Int, thickness: Int }  // The thickness is in tenths of a millimeter.

data Chain {
  links: List<Link>,         // from the seabed up
  listed_as: Text = "",      // its last entry in the log, as from: would name it
  is_touched: Bool = false,  // whether it has been worked on today
  marks: Text = "",          // what today's line has to say about it
  truth: List<Text> = [],    // every measurement: the date, the place, the link and its thickness
}

data Yard {
  chains: List<Chain> = [],
  berths: List<Int> = [],  // the chain in each berth
  spares: List<Int> = [],
  log: List<Text> = [],
}

fn Berth.index(self) -> Int { @buoy * 2 + @position }

fn Yard.buy_chain(edit self) -> Int {
  links = List.filled_by(6, number => Link { number, thickness: 900 })
  @chains.push(Chain { links, marks: "new", is_touched: true })
  @chains.size - 1
}

// A chain may be moved and then turned and cut on one day. Jobs in any other order are skipped.
fn Yard.work(edit self, job: Job) {
  match job {
    :turn(berth) => {
      edit chain = @chains[@berths[berth.index()]]
      if ["new", "rev", "cut"].any(mark => chain.marks.contains(mark)) { return }
      chain.links.reverse()
      chain.marks += " rev"
      chain.is_touched = true
    }
    :cut(berth, is_bottom) => {
      edit chain = @chains[@berths[berth.index()]]
      if chain.links.size == 2 or ["new", "cut"].any(mark => chain.marks.contains(mark)) { return }
      _ = chain.links.remove(if is_bottom { 0 } else { chain.links.size - 1 })
      chain.marks += if is_bottom { " cut:1/0" } else { " cut:0/1" }
      chain.is_touched = true
    }
    :replace(berth) => {
      if not @is_free(berth) { return }
      @spares.push(@berths[berth.index()])
      @berths[berth.index()] = @buy_chain()
    }
    :swap(one, other) => {
      if one == other or not @is_free(one) or not @is_free(other) { return }
      @berths.swap(one.index(), other.index())
      for berth in [one, other] { @mark_borrowed(berth) }
    }
    :refit(berth, spare) => {
      if @spares.is_empty() or not @is_free(berth) { return }
      swap(edit @spares[Int(spare) % @spares.size], edit @berths[berth.index()])
      @mark_borrowed(berth)
    }
  }
}

fn Yard.is_free(self, berth: Berth) -> Bool { not @chains[@berths[berth.index()]].is_touched }

fn Yard.mark_borrowed(edit self, berth: Berth) {
  edit chain = @chains[@berths[berth.index()]]
  chain.marks = "from:{chain.listed_as}"
  chain.is_touched = true
}

// Measures about half of the links, writes a line for each buoy, and lets a year's wear happen.
fn Yard.inspect(edit self, date: Str, edit rng: random.Rng) {
  for buoy in 0..3 {
    var entries = List<Text>()
    for position in 0..2 {
      edit chain = @chains[@berths[buoy * 2 + position]]
      place = "B{buoy}/C{position}"
      var entry = "C{position} 90x{chain.links.size - 1} {chain.marks}"
      for height, edit link in chain.links {
        if rng.below(2) == 0 {
          thickness = "{link.thickness / 10}.{link.thickness % 10}"
          entry += " {thickness}@{height}"
          chain.truth.push("{date} {place} {Meters(link.number)} {thickness}")
        }

        link.thickness = max(link.thickness - rng.below(20), 0)
      }

      entries.push(entry)
      chain.listed_as = "{place}@{date}"
      chain.marks = ""
      chain.is_touched = false
    }

    @log.push("{date} B{buoy}: {entries.join("; ")}")
  }
}

test "every measurement ends up on the link that was measured" (years: List<List<Job>>, seed: u32) {
  var yard = Yard {}, rng = random.new(seed)
  for _ in 0..6 { yard.berths.push(yard.buy_chain()) }
  yard.inspect("2000-10-01", edit rng)
  for year, jobs in years {
    for job in jobs { yard.work(job) }
    yard.inspect("{2001 + year}-10-01", edit rng)
  }

  rng.shuffle(edit yard.log)
  parts = follow(lines_of("log", yard.log.join("\n"))).parts
  found = parts.map(part => part.visits.flat_map(visit => visit.entry.readings.map(reading => {
    "{visit.date} {visit.place()} {visit.spot_of(reading)} {reading.thickness}"
  })))

  expect found.sorted() == yard.chains.map(chain => chain.truth).sorted()
  expect parts.count(part => part.last().until is not none) == yard.spares.size
}

test "an inspection may be dated tomorrow, but no later" {
  lines = lines_of("log", "2024-10-03 A: S1 20 new")
  expect follow(lines, Date { year: 2024, month: 10, day: 2 }).parts.size == 1
  expect follow(lines, Date { year: 2024, month: 10, day: 1 }) fails Refused { .. }
}
