// A model of the real harbor, in which a chain is a list of numbered links, a meter apart, and a
// shackle is one link. A crew handles the metal and writes the log. Other tests compare what the
// program makes of that log with what really happened.
import random
import time { Date }
import ./harbor { Harbor }
import ./helpers { days_after, harbor_of }
import ./part { Part }

type BuoyId = Int where 0 <= it < 3
type Position = Int where 0 <= it < 4  // The even ones are for chains, and the odd for shackles.
type Offcut = Int where 0 <= it <= 2
data Berth { buoy: BuoyId, position: Position }

pub type Job =
  | inspect(BuoyId)
  | lift(BuoyId)
  | turn(Berth)
  | cut(Berth, bottom: Offcut, top: Offcut)
  | replace(Berth, is_new: Bool)
  | remove(Berth)
  | swap(Berth, Berth)
  | borrow(Berth, lender: Berth)
  | refit(Berth, spare: u8)

// Thicknesses are in tenths of a millimeter.
pub data Measurement { date: Date, place: Text, days_in_water: Int, thickness: Int }

pub data Link { number: Int, thickness: Int, measurements: List<Measurement> = [] }

// A day on which a piece was fitted, moved, turned or cut.
pub data Hang { days_in_water: Int, is_only_turn: Bool }

pub data Piece {
  is_chain: Bool,
  size: Int,
  is_new: Bool,       // whether it was new when it was bought
  links: List<Link>,  // from the seabed up
  offcuts: List<Link> = [],
  days_in_water: Int = 0,
  spells: List<(Date, Int)> = [],  // the first day and the length of each spell in the water
  hangs: List<Hang> = [],
  marks: Text = "",  // what today's line has to say about it
  listed: Listed? = none,
  first_entry: (Date, Text)? = none,  // its date and place
  taken_off: Date? = none,            // when it came ashore, unless that was with its whole mooring
}

// A piece's last entry in the log.
pub data Listed {
  buoy: BuoyId,
  place: Text,
  date: Date,
  days_in_water: Int,
  chain_below: Int,
  was_there_before: Bool,
}

pub data Buoy {
  pieces: List<Int?> = [none, none, none, none],  // by position
  loans: List<Text?> = [none, none, none, none],  // what was borrowed since its last line
  listed: List<Int?> = [none, none, none, none],  // the pieces on its last line
  left_off: List<Text> = [],                      // what that line left off, unless it was lifted
  lengths: List<Int> = [0, 0, 0, 0],              // of the pieces on that line
  dropped: List<Int> = [],                        // the pieces that it left off
  lifted: List<(Int, Date)> = [],                 // what came ashore with it, if it's still lifted
  last_line: Date? = none,
  is_visited: Bool = false,
}

pub data Yard {
  rng: random.Rng,
  skip_chance: F64,  // that a link isn't measured
  today: Date = Date { year: 2000, month: 10, day: 1 },
  pieces: List<Piece> = [],
  buoys: List<Buoy> = [Buoy {}, Buoy {}, Buoy {}],
  spares: List<Int> = [],
  log: List<Text> = [],
}

// Lays the moorings, and then does each day's jobs. The lines of the log are shuffled.
pub fn yard_after(days: [List<Job>], seed: u32, skip_chance: F64 = 0.5) -> Yard {
  var yard = Yard { rng: random.new(seed), skip_chance }
  for buoy in 0..3 {
    for position in 0..4 {
      is_new = yard.rng.chance(0.7)
      yard.work(:replace(Berth { buoy, position }, is_new))
    }
  }

  yard.write_lines()
  for jobs in days {
    yard.pass_time()
    for job in jobs { yard.work(job) }
    yard.write_lines()
  }

  yard.rng.shuffle(edit yard.log)
  yard
}

// Which of the six chains are turned at each inspection of all the moorings.
pub type Turns = List<[Bool; 6]> where it.size <= 8

// Returns days of work in which chains are turned often, and nothing else is done.
pub fn turning_days(turns: Turns) -> List<List<Job>> {
  turns.map(is_turned => List.filled_by(6, at => if is_turned[at] {
    Job.turn(Berth { buoy: at / 2, position: at % 2 * 2 })
  } else {
    Job.inspect(at / 2)
  }))
}

// What's cut from each end of the six chains.
pub type Trims = [(Offcut, Offcut); 6]

// Returns days of work that leave six long chains ashore, and shorter ones in the water. Four
// come ashore with their moorings, and so are spares however long they had gone unmeasured.
pub fn shortening_days(ashore: Trims, in_water: Trims) -> List<List<Job>> {
  berths = List.filled_by(6, at => Berth { buoy: at / 2, position: at % 2 * 2 })
  inspections = berths.map(berth => Job.inspect(berth.buoy))
  [
    List.filled_by(6, at => Job.cut(berths[at], ashore[at].0 / 2, ashore[at].1 / 2)),
    inspections,
    inspections,
    [:lift(0), :lift(1)],
    berths.map(berth => Job.replace(berth, is_new: berth.position == 0)),
    List.filled_by(6, at => Job.cut(berths[at], in_water[at].0, in_water[at].1)),
  ]
}

pub fn Yard.harbor(self) -> Harbor { harbor_of(@log.join("\n")) }

// Pairs each piece that's in the water with the part that the program has in its place.
pub fn Yard.fitted(self) -> List<(Piece, Part)> {
  parts = @harbor().parts.filter(part => part.last().until is none)
  var pairs = List<(Piece, Part)>()
  for id, piece in @pieces {
    if @spares.has(id) { continue }
    part = parts.first_where(part => piece.listed?.place == "{part.last().place()}")
      else panic("the program has nothing in that place")
    pairs.push((piece, part))
  }

  pairs
}

// Returns the pieces that came ashore with a buoy that's still lifted and haven't been used since,
// from the seabed up. Each has its label and the day that it came ashore.
pub fn Yard.lifted_pieces(self, buoy: Int) -> List<(Text, Piece, Date)> {
  @buoys[buoy].lifted.filter_map(((id, landed)) => {
    label = try @pieces[id].listed?.place.strip_prefix("B{buoy}/")
    ("{label}", @pieces[id], landed)
  })
}

pub fn Piece.last_hang(self) -> Hang { @hangs.last() else panic("it has been fitted") }

pub fn label_at(position: Int) -> Text {
  if position % 2 == 0 { "C{position}" } else { "S{position}" }
}

pub fn millimeters(tenths: Int) -> Text { "{tenths / 10}.{tenths % 10}" }

fn Berth.place(self) -> Text { "B{@buoy}/{label_at(@position)}" }

fn Berth.is_for_chain(self) -> Bool { @position % 2 == 0 }

// A piece may be moved and then turned and cut on one day. Jobs in any other order are skipped.
fn Yard.work(edit self, job: Job) {
  match job {
    :inspect(buoy) => @buoys[buoy].is_visited = true
    :lift(buoy) => for position in 0..4 { @work(:remove(Berth { buoy, position })) }
    :turn(berth) => {
      id = @chain_without(berth, ["new", "used", "rev", "cut"]) else return
      @pieces[id].links.reverse()
      @mark(berth, id, "rev")
    }
    :cut(berth, bottom, top) => {
      id = @chain_without(berth, ["new", "used", "cut"]) else return
      edit chain = @pieces[id]
      if bottom + top == 0 or chain.links.size - bottom - top < 2 { return }
      for _ in 0..bottom { chain.offcuts.push(chain.links.remove(0)) }
      for _ in 0..top { chain.offcuts.push(chain.links.remove(chain.links.size - 1)) }
      @mark(berth, id, "cut:{bottom}/{top}")
    }
    :replace(berth, is_new) => {
      if not @is_free(berth) { return }
      @work(:remove(berth))
      @mark(berth, @buy(berth.is_for_chain(), is_new), if is_new { "new" } else { "used" })
    }
    :remove(berth) => {
      if not @is_free(berth) { return }
      if @unhook(berth) is some(id) { @spares.push(id) }
      @buoys[berth.buoy].is_visited = true
    }
    :swap(one, other) => {
      if not @can_move(other, one) or @piece_at(one) is none { return }
      ids = [@unhook(other), @unhook(one)]
      for at, berth in [one, other] { @fit_again(berth, ids[at] else panic("both were there")) }
    }
    :borrow(berth, lender) => {
      if not @can_move(lender, berth) { return }
      @work(:remove(berth))
      @fit_again(berth, @unhook(lender) else panic("it was there"))
      @buoys[lender.buoy].loans[lender.position] =
        "{label_at(lender.position)} went to {berth.place()} on {@today}"
    }
    :refit(berth, spare) => {
      fitting = @spares.filter(id => @pieces[id].is_chain == berth.is_for_chain())
      if fitting.is_empty() or not @is_free(berth) { return }
      id = fitting[Int(spare) % fitting.size]
      @spares.retain(other => other != id)
      @work(:remove(berth))
      @fit_again(berth, id)
    }
  }
}

fn Yard.piece_at(self, berth: Berth) -> Int? { @buoys[berth.buoy].pieces[berth.position] }

fn Yard.unhook(edit self, berth: Berth) -> Int? { @buoys[berth.buoy].pieces[berth.position].take() }

// Whether the berth is empty, or its piece hasn't been worked on today.
fn Yard.is_free(self, berth: Berth) -> Bool {
  @piece_at(berth).map(id => @pieces[id].marks.is_empty()) else true
}

fn Yard.can_move(self, from: Berth, to: Berth) -> Bool {
  from != to
    and from.is_for_chain() == to.is_for_chain()
    and @piece_at(from) is not none
    and @is_free(from)
    and @is_free(to)
}

fn Yard.chain_without(self, berth: Berth, marks: [Str]) -> Int? {
  id = try @piece_at(berth)
  if berth.is_for_chain() and not marks.any(mark => @pieces[id].marks.contains(mark)) {
    id
  } else {
    none
  }
}

fn Yard.buy(edit self, is_chain: Bool, is_new: Bool) -> Int {
  size = @rng.between(20, 22) * 10
  var links = List<Link>()
  for number in 0..if is_chain { 6 } else { 1 } {
    links.push(Link { number, thickness: size - if is_new { 0 } else { @rng.below(30) } })
  }

  @pieces.push(Piece { is_chain, size, is_new, links })
  @pieces.size - 1
}

// The crew may leave out the date if the lender's last two lines both had the piece.
fn Yard.fit_again(edit self, berth: Berth, id: Int) {
  listed = @pieces[id].listed else panic("a piece isn't moved on the day that it's bought")
  is_plain = listed.was_there_before and @buoys[listed.buoy].last_line == listed.date
  date: Text = if is_plain and @rng.chance(0.7) { "" } else { "@{listed.date}" }
  @mark(berth, id, "from:{listed.place}{date}")
}

// Leaves the piece in the berth, with a mark for today's line.
fn Yard.mark(edit self, berth: Berth, id: Int, mark: Str) {
  @pieces[id].marks += " {mark}"
  @buoys[berth.buoy].pieces[berth.position] = id
  @buoys[berth.buoy].is_visited = true
}

// Lets a day or many months go by, in which each link in the water wears by its own amount.
fn Yard.pass_time(edit self) {
  days = if @rng.chance(0.2) { 1 } else { @rng.between(100, 500) }
  start = @today
  @today = days_after(start, days)
  for id, edit piece in @pieces {
    if @spares.has(id) { continue }
    piece.spells.push((start, days))
    piece.days_in_water += days
    for edit link in piece.links {
      link.thickness = max(link.thickness - @rng.below(days / 50 + 1), 0)
    }
  }
}

fn Yard.write_lines(edit self) {
  for buoy in 0..3 {
    if not @buoys[buoy].is_visited { continue }
    var entries = List<Text>()
    for position in 0..4 {
      berth = Berth { buoy, position }
      if @piece_at(berth) is some(id) { entries.push(@write_entry(berth, id)) }
    }

    @log.push("{@today} B{buoy}: " + if entries.is_empty() { "lifted" } else { entries.join("; ") })
    pieces = @buoys[buoy].pieces
    var left_off = List<Text>(), dropped = List<Int>(), lifted = List<(Int, Date)>()
    if entries.is_empty() { lifted = @buoys[buoy].lifted }
    for position, before in @buoys[buoy].listed {
      id = before else continue
      if @spares.has(id) and @pieces[id].listed?.buoy == buoy and not entries.is_empty() {
        @pieces[id].taken_off = @today
      }

      if pieces[position] is not none or pieces.has(before) { continue }
      if entries.is_empty() {
        lifted.push((id, @today))
      } else {
        left_off.push("{label_at(position)} was left off on {@today}")
        dropped.push(id)
      }
    }

    lengths = pieces.map(fitted => fitted.map(id => @pieces[id].links.size - 1) else 0)
    @buoys[buoy] = Buoy {
      pieces,
      listed: pieces,
      left_off,
      lengths,
      dropped,
      lifted,
      last_line: @today,
    }
  }
}

// Measures some of the links. Rust sometimes makes one seem up to a millimeter thicker.
fn Yard.write_entry(edit self, berth: Berth, id: Int) -> Text {
  below = @buoys[berth.buoy].pieces[..berth.position].filter_map(fitted => fitted)
  chain_below = below.sum(other => @pieces[other].links.size - 1)
  edit piece = @pieces[id]
  (date, place, days_in_water) = (@today, berth.place(), piece.days_in_water)
  length: Text = if piece.is_chain { "x{piece.links.size - 1}" } else { "" }
  var entry = "{label_at(berth.position)} {millimeters(piece.size)}{length}{piece.marks}"
  for height, edit link in piece.links {
    if @rng.chance(@skip_chance) { continue }
    thickness = link.thickness + if @rng.chance(0.2) { @rng.between(1, 10) } else { 0 }
    link.measurements.push(Measurement { date, place, days_in_water, thickness })
    entry += " {millimeters(thickness)}" + if piece.is_chain { "@{height}" } else { "" }
  }

  was_there_before = not ["new", "used", "from"].any(mark => piece.marks.contains(mark))
  has_moved = was_there_before and piece.listed?.chain_below != chain_below
  piece.listed = Listed {
    buoy: berth.buoy,
    place,
    date,
    days_in_water,
    chain_below,
    was_there_before,
  }

  if piece.first_entry is none { piece.first_entry = (date, "B{berth.buoy}/{berth.position}") }
  if has_moved or not piece.marks.is_empty() {
    piece.hangs.push(Hang { days_in_water, is_only_turn: piece.marks == " rev" and not has_moved })
  }

  piece.marks = ""
  piece.taken_off = none
  entry
}
