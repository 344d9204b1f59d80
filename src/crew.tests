// A model of the real harbor, in which a chain is a list of numbered links, a meter apart, and a
// shackle is one link. A crew handles the metal and writes the log. Other tests compare what the
// program makes of that log with what really happened.
import random
import time { Date }
import ./harbor { Harbor }
import ./helpers { days_after, harbor_of }
import ./part { Part }

type BuoyId = Int where 0 <= it < 3
type Position = Int where 0 <= it < 4  // The even ones are for chains, and the odd for shackles.
type Offcut = Int where 0 <= it <= 2

// Where a piece can hang.
data Hook { buoy: BuoyId, position: Position }

pub type Chore =
  | inspect(BuoyId)
  | lift(BuoyId)
  | turn(Hook)
  | cut(Hook, bottom: Offcut, top: Offcut)
  | replace(Hook, is_new: Bool)
  | remove(Hook)
  | swap(Hook, Hook)
  | borrow(Hook, lender: Hook)
  | refit(Hook, spare: u8)

// Thicknesses are in tenths of a millimeter.
pub data Measurement { date: Date, place: Text, days_in_water: Int, thickness: Int }

pub data Link { number: Int, thickness: Int, measurements: List<Measurement> = [] }

// A day on which a piece was fitted, moved, turned or cut.
pub data Hang { days_in_water: Int, is_only_turn: Bool }

pub data Piece {
  is_chain: Bool,
  size: Int,
  is_new: Bool,       // whether it was new when it was bought
  links: List<Link>,  // from the seabed up
  offcuts: List<Link> = [],
  days_in_water: Int = 0,
  spells: List<(Date, Int)> = [],  // the first day and the length of each spell in the water
  hangs: List<Hang> = [],
  marks: Text = "",  // what today's line has to say about it
  listed: Listed? = none,
  first_entry: (Date, Text)? = none,  // its date and place
  taken_off: Date? = none,            // when it came ashore, unless that was with its whole mooring
}

// A piece's last entry in the log.
pub data Listed {
  buoy: BuoyId,
  place: Text,
  date: Date,
  days_in_water: Int,
  chain_below: Int,
  was_there_before: Bool,
}

// A piece that a line left off, and what the reports should say of that.
pub data Omission { piece: Int, warning: Text }

pub data Buoy {
  pieces: List<Int?> = [none, none, none, none],  // by position
  loans: List<Text?> = [none, none, none, none],  // what was borrowed since its last line
  listed: List<Int?> = [none, none, none, none],  // the pieces on its last line
  lengths: List<Int> = [0, 0, 0, 0],              // of the pieces on that line
  left_off: List<Omission> = [],                  // by that line, unless it was lifted
  lifted: List<(Int, Date)> = [],                 // what came ashore with it, if it's still lifted
  last_line: Date? = none,
  is_visited: Bool = false,
}

pub data Yard {
  rng: random.Rng,
  skip_chance: F64,  // that a link isn't measured
  today: Date = Date { year: 2000, month: 10, day: 1 },
  pieces: List<Piece> = [],
  buoys: List<Buoy> = [Buoy {}, Buoy {}, Buoy {}],
  spares: List<Int> = [],
  log: List<Text> = [],
}

// Lays the moorings, and then does each day's chores. The lines of the log are shuffled.
pub fn yard_after(days: [List<Chore>], seed: u32, skip_chance: F64 = 0.5) -> Yard {
  var yard = Yard { rng: random.new(seed), skip_chance }
  for buoy in 0..3 {
    for position in 0..4 {
      is_new = yard.rng.chance(0.7)
      yard.work(:replace(Hook { buoy, position }, is_new))
    }
  }

  yard.write_lines()
  for chores in days {
    yard.pass_time()
    for chore in chores { yard.work(chore) }
    yard.write_lines()
  }

  yard.rng.shuffle(edit yard.log)
  yard
}

// Which of the six chains are turned at each inspection of all the moorings.
pub type Turns = List<[Bool; 6]> where it.size <= 8

// Returns days of work in which chains are turned often, and nothing else is done.
pub fn turning_days(turns: Turns) -> List<List<Chore>> {
  turns.map(is_turned => List.filled_by(6, at => if is_turned[at] {
    Chore.turn(Hook { buoy: at / 2, position: at % 2 * 2 })
  } else {
    Chore.inspect(at / 2)
  }))
}

// What's cut from each end of the six chains.
pub type Trims = [(Offcut, Offcut); 6]

// Returns days of work that leave six long chains ashore, and shorter ones in the water. Four
// come ashore with their moorings, and so are spares however long they had gone unmeasured.
pub fn shortening_days(ashore: Trims, in_water: Trims) -> List<List<Chore>> {
  hooks = List.filled_by(6, at => Hook { buoy: at / 2, position: at % 2 * 2 })
  inspections = hooks.map(hook => Chore.inspect(hook.buoy))
  [
    List.filled_by(6, at => Chore.cut(hooks[at], ashore[at].0 / 2, ashore[at].1 / 2)),
    inspections,
    inspections,
    [:lift(0), :lift(1)],
    hooks.map(hook => Chore.replace(hook, is_new: hook.position == 0)),
    List.filled_by(6, at => Chore.cut(hooks[at], in_water[at].0, in_water[at].1)),
  ]
}

pub fn Yard.harbor(self) -> Harbor { harbor_of(@log.join("\n")) }

// Pairs each piece that's in the water with the part that the program has in its place.
pub fn Yard.fitted(self) -> List<(Piece, Part)> {
  parts = @harbor().parts.filter(part => part.last().until is none)
  var pairs = List<(Piece, Part)>()
  for id, piece in @pieces {
    if @spares.has(id) { continue }
    part = parts.first_where(part => piece.listed?.place == "{part.last().place()}")
      else panic("the program has nothing in that place")
    pairs.push((piece, part))
  }

  pairs
}

// Returns the pieces that came ashore with a buoy that's still lifted and haven't been used since,
// from the seabed up. Each has its label and the day that it came ashore.
pub fn Yard.lifted_pieces(self, buoy: Int) -> List<(Text, Piece, Date)> {
  @buoys[buoy].lifted.filter_map(((id, landed)) => {
    label = try @pieces[id].listed?.place.strip_prefix("B{buoy}/")
    ("{label}", @pieces[id], landed)
  })
}

pub fn Yard.is_left_off(self, piece: Int) -> Bool {
  @buoys.any(buoy => buoy.left_off.any(omission => omission.piece == piece))
}

// Returns what the reports should say of the buoy's loans, and then of what it left off.
pub fn Buoy.warnings(self) -> List<Text> {
  @loans.filter_map(loan => loan) + @left_off.map(omission => omission.warning)
}

pub fn Piece.last_hang(self) -> Hang { @hangs.last() else panic("it has been fitted") }

pub fn label_at(position: Int) -> Text {
  if position % 2 == 0 { "C{position}" } else { "S{position}" }
}

pub fn millimeters(tenths: Int) -> Text { "{tenths / 10}.{tenths % 10}" }

fn Hook.place(self) -> Text { "B{@buoy}/{label_at(@position)}" }

fn Hook.is_for_chain(self) -> Bool { @position % 2 == 0 }

// A piece may be moved and then turned and cut on one day. Chores in any other order are skipped.
fn Yard.work(edit self, chore: Chore) {
  match chore {
    :inspect(buoy) => @buoys[buoy].is_visited = true
    :lift(buoy) => for position in 0..4 { @work(:remove(Hook { buoy, position })) }
    :turn(hook) => {
      id = @chain_without(hook, ["new", "used", "rev", "cut"]) else return
      @pieces[id].links.reverse()
      @mark(hook, id, "rev")
    }
    :cut(hook, bottom, top) => {
      id = @chain_without(hook, ["new", "used", "cut"]) else return
      edit chain = @pieces[id]
      if bottom + top == 0 or chain.links.size - bottom - top < 2 { return }
      for _ in 0..bottom { chain.offcuts.push(chain.links.remove(0)) }
      for _ in 0..top { chain.offcuts.push(chain.links.remove(chain.links.size - 1)) }
      @mark(hook, id, "cut:{bottom}/{top}")
    }
    :replace(hook, is_new) => {
      if not @is_free(hook) { return }
      @work(:remove(hook))
      @mark(hook, @buy(hook.is_for_chain(), is_new), if is_new { "new" } else { "used" })
    }
    :remove(hook) => {
      if not @is_free(hook) { return }
      if @unhook(hook) is some(id) { @spares.push(id) }
      @buoys[hook.buoy].is_visited = true
    }
    :swap(one, other) => {
      if not @can_move(other, one) or @piece_at(one) is none { return }
      ids = [@unhook(other), @unhook(one)]
      for at, hook in [one, other] { @fit_again(hook, ids[at] else panic("both were there")) }
    }
    :borrow(hook, lender) => {
      if not @can_move(lender, hook) { return }
      @work(:remove(hook))
      @fit_again(hook, @unhook(lender) else panic("it was there"))
      @buoys[lender.buoy].loans[lender.position] =
        "{label_at(lender.position)} went to {hook.place()} on {@today}"
    }
    :refit(hook, spare) => {
      fitting = @spares.filter(id => @pieces[id].is_chain == hook.is_for_chain())
      if fitting.is_empty() or not @is_free(hook) { return }
      id = fitting[Int(spare) % fitting.size]
      @spares.retain(other => other != id)
      @work(:remove(hook))
      @fit_again(hook, id)
    }
  }
}

fn Yard.piece_at(self, hook: Hook) -> Int? { @buoys[hook.buoy].pieces[hook.position] }

fn Yard.unhook(edit self, hook: Hook) -> Int? { @buoys[hook.buoy].pieces[hook.position].take() }

// Whether the hook is empty, or its piece hasn't been worked on today.
fn Yard.is_free(self, hook: Hook) -> Bool {
  @piece_at(hook).map(id => @pieces[id].marks.is_empty()) else true
}

fn Yard.can_move(self, from: Hook, to: Hook) -> Bool {
  from != to
    and from.is_for_chain() == to.is_for_chain()
    and @piece_at(from) is not none
    and @is_free(from)
    and @is_free(to)
}

fn Yard.chain_without(self, hook: Hook, marks: [Str]) -> Int? {
  id = try @piece_at(hook)
  if hook.is_for_chain() and not marks.any(mark => @pieces[id].marks.contains(mark)) {
    id
  } else {
    none
  }
}

fn Yard.buy(edit self, is_chain: Bool, is_new: Bool) -> Int {
  size = @rng.between(20, 22) * 10
  var links = List<Link>()
  for number in 0..if is_chain { 6 } else { 1 } {
    links.push(Link { number, thickness: size - if is_new { 0 } else { @rng.below(30) } })
  }

  @pieces.push(Piece { is_chain, size, is_new, links })
  @pieces.size - 1
}

// The crew may leave out the date if the lender's last two lines both had the piece.
fn Yard.fit_again(edit self, hook: Hook, id: Int) {
  listed = @pieces[id].listed else panic("a piece isn't moved on the day that it's bought")
  is_plain = listed.was_there_before and @buoys[listed.buoy].last_line == listed.date
  date: Text = if is_plain and @rng.chance(0.7) { "" } else { "@{listed.date}" }
  @mark(hook, id, "from:{listed.place}{date}")
}

// Leaves the piece in the hook, with a mark for today's line.
fn Yard.mark(edit self, hook: Hook, id: Int, mark: Str) {
  @pieces[id].marks += " {mark}"
  @buoys[hook.buoy].pieces[hook.position] = id
  @buoys[hook.buoy].is_visited = true
}

// Lets a day or many months go by, in which each link in the water wears by its own amount.
fn Yard.pass_time(edit self) {
  days = if @rng.chance(0.2) { 1 } else { @rng.between(100, 500) }
  start = @today
  @today = days_after(start, days)
  for id, edit piece in @pieces {
    if @spares.has(id) { continue }
    piece.spells.push((start, days))
    piece.days_in_water += days
    for edit link in piece.links {
      link.thickness = max(link.thickness - @rng.below(days / 50 + 1), 0)
    }
  }
}

fn Yard.write_lines(edit self) {
  for buoy in 0..3 {
    if not @buoys[buoy].is_visited { continue }
    var entries = List<Text>()
    for position in 0..4 {
      hook = Hook { buoy, position }
      if @piece_at(hook) is some(id) { entries.push(@write_entry(hook, id)) }
    }

    @log.push("{@today} B{buoy}: " + if entries.is_empty() { "lifted" } else { entries.join("; ") })
    pieces = @buoys[buoy].pieces
    var left_off = List<Omission>(), lifted = List<(Int, Date)>()
    if entries.is_empty() { lifted = @buoys[buoy].lifted }
    for position, before in @buoys[buoy].listed {
      id = before else continue
      if @spares.has(id) and @pieces[id].listed?.buoy == buoy and not entries.is_empty() {
        @pieces[id].taken_off = @today
      }

      if pieces[position] is not none or pieces.has(before) { continue }
      if entries.is_empty() {
        lifted.push((id, @today))
      } else {
        warning = "{label_at(position)} was left off on {@today}"
        left_off.push(Omission { piece: id, warning })
      }
    }

    lengths = pieces.map(fitted => fitted.map(id => @pieces[id].links.size - 1) else 0)
    @buoys[buoy] = Buoy { pieces, listed: pieces, lengths, left_off, lifted, last_line: @today }
  }
}

// Measures some of the links. Rust sometimes makes one seem up to a millimeter thicker.
fn Yard.write_entry(edit self, hook: Hook, id: Int) -> Text {
  below = @buoys[hook.buoy].pieces[..hook.position].filter_map(fitted => fitted)
  chain_below = below.sum(other => @pieces[other].links.size - 1)
  edit piece = @pieces[id]
  (date, place, days_in_water) = (@today, hook.place(), piece.days_in_water)
  length: Text = if piece.is_chain { "x{piece.links.size - 1}" } else { "" }
  var entry = "{label_at(hook.position)} {millimeters(piece.size)}{length}{piece.marks}"
  for height, edit link in piece.links {
    if @rng.chance(@skip_chance) { continue }
    thickness = link.thickness + if @rng.chance(0.2) { @rng.between(1, 10) } else { 0 }
    link.measurements.push(Measurement { date, place, days_in_water, thickness })
    entry += " {millimeters(thickness)}" + if piece.is_chain { "@{height}" } else { "" }
  }

  was_there_before = not ["new", "used", "from"].any(mark => piece.marks.contains(mark))
  has_moved = was_there_before and piece.listed?.chain_below != chain_below
  piece.listed = Listed {
    buoy: hook.buoy,
    place,
    date,
    days_in_water,
    chain_below,
    was_there_before,
  }

  if piece.first_entry is none { piece.first_entry = (date, "B{hook.buoy}/{hook.position}") }
  if has_moved or not piece.marks.is_empty() {
    piece.hangs.push(Hang { days_in_water, is_only_turn: piece.marks == " rev" and not has_moved })
  }

  piece.marks = ""
  piece.taken_off = none
  entry
}
