// A plain model of the working day, written from its rules alone. It takes a Spectator's word for
// what happens in the chair.
import /src/day { Day, Number }
import /src/dentist { Dentist }
import /src/event { Action }
import /src/mouth { Mouth, Trouble }
import /src/nerve
import /src/samples { Teammate }
import /src/surgery { Surgery, in_chair }
import /src/tooth { row_of }
import /src/visit { Visit }
import ./spectator { Spectator, Turn }

data Entry { mouth: Mouth, fee: Int, patience: Int? = 100, comes_back: Bool = false }

data Clerk {
  entries: Map<Int, Entry> = Map(),  // Only those who are waiting have a `patience`.
  minders: Map<Text, Int> = Map(),
  called: Int? = none,  // The number of the one in the chair.
  second: Int = 0,
  cures: Int = 0,
  takings: Int = 0,
  best: Int = 0,
  spectator: Spectator = Spectator {},
}

fn Clerk.waiting(self) -> List<Int> {
  [1, 2, 3, 4].filter(number => @entries.get(number)?.patience is not none)
}

fn Clerk.is_running(self) -> Bool { @called is not none or not @waiting().is_empty() }

fn Clerk.open(edit self, today: Day) {
  for at, fee in [20, 30, 40, 60] {
    @entries[at + 1] = if @entries.get(at + 1) is some(entry) and entry.comes_back {
      Entry { mouth: Mouth { ..entry.mouth, numbed: [] }, fee: fee / 2 }
    } else {
      Entry { mouth: today.bookings[at].patient.mouth, fee }
    }
  }

  self = Clerk { ..self, second: 0, cures: 0, takings: 0 }
}

fn Clerk.call(edit self, number: Int, visit: Visit) {
  edit entry = @entries.get(number) else panic("no such number")
  expect visit.temper.patience == entry.patience.take() and visit.mouth == entry.mouth
  @called = number
}

fn Clerk.charge(edit self, visit: Visit) -> Int? {
  edit entry = @entries.get(try @called.take()) else panic("no such number")
  Spectator { guesses, troubles, .. } = @spectator
  found = guesses.intersection(Set.of(entry.mouth.troubles())).size
  entry = Entry { ..entry, mouth: visit.mouth, comes_back: visit.mouth.troubles() != [] }
  owed = if entry.comes_back { min(3 * found, entry.fee) } else { entry.fee }
  paid = max(0, owed - 5 * guesses.difference(troubles).size)
  if not entry.comes_back { @cures += 1 }
  @takings += paid + if @cures == 4 { (900 - @second) / 10 } else { 0 }
  @best = max(@best, @takings)
  paid
}

fn Clerk.compare(edit self, surgery: Surgery) {
  if @second == 900 {
    for _, edit entry in @entries { entry.patience = none }
  }

  waiting = @waiting()
  @minders.retain((_, number) => waiting.has(number))
  for dentist in surgery.team { expect dentist.minding == @minders.get(dentist.name) }
  expect surgery.is_day_running() == @is_running()
  today = surgery.day else return
  expect (today.seconds_left, today.takings(), today.best_takings())
    == (900 - @second, @takings, @best)
  for number, entry in @entries {
    booking = today.booking(number)
    expect booking.fee() == entry.fee
    expect entry.patience == if booking.place is :waiting(left) { left } else { none }
  }
}

fn Clerk.wait(edit self, edit surgery: Surgery, seconds: Int) {
  for _ in 0..seconds {
    if @is_running() { @second = min(@second + 1, 900) }
    for number, edit entry in @entries {
      if @second % 8 != 0 or @minders.values().has(number) { continue }
      entry.patience = if entry.patience is some(left) and left > 1 { left - 1 } else { none }
    }

    for event in @spectator.tick(edit surgery) {
      if event is :departed(_, bill) and surgery.last_visit is some(visit) {
        expect bill?.total() == @charge(visit)
      }
    }

    @compare(surgery)
  }
}

// Returns none for an action that the day's rules don't decide.
fn Clerk.allows(self, surgery: Surgery, dentist: Dentist, action: Action) -> Bool? {
  match action {
    :open_day => not @is_running() and surgery.visit is none
    :close_day => @is_running() and @second < 900
    :call_next => surgery.visit is none
    :call(number) => surgery.visit is none and @waiting().has(number)
    :mind(number) => dentist.depth == 0 and dentist.job is none and @waiting().has(number)
    :climb_out if @minders.has(dentist.name) => true
    :attend(:soothe(_) | :warn) if @minders.has(dentist.name) => false
    else => none
  }
}

fn Clerk.act(edit self, edit surgery: Surgery, name: Str, action: Action) {
  was = copy surgery
  events = surgery.act(name, action) catch _ { [] }
  if @allows(was, was.dentist(name), action) is some(is_allowed) {
    expect is_allowed == (events != [])
  }

  if events == [] {
    expect (surgery.team, surgery.visit, surgery.day) == (was.team, was.visit, was.day)
    return
  }

  match action {
    :open_day => @open(surgery.day else panic("no day opened"))
    :close_day => @second = 900
    :call_next if @is_running() => @call(@waiting()[0], in_chair(surgery))
    :call(number) => @call(number, in_chair(surgery))
    :mind(number) => @minders[name] = number
    :climb(_) | :climb_out => _ = @minders.swap_remove(name)
    else => {}
  }

  @spectator.watch(surgery, events)
  @compare(surgery)
}

// Ann calls a manticore, and treats its real troubles until it leaves.
fn Clerk.cure(edit self, edit surgery: Surgery) {
  @act(edit surgery, "ann", :call_next)
  while surgery.visit is not none {
    if in_chair(surgery).mouth.troubles().first() is some(trouble)
        and surgery.dentist("ann").job is none {
      for trunk in nerve.trunks() { @act(edit surgery, "ann", :attend(:numb(trunk))) }
      @act(edit surgery, "ann", :climb(row_of(trouble.tooth)))
      @act(edit surgery, "ann", :treat(trouble))
    }

    @wait(edit surgery, 1)
  }
}

// Cat calls a manticore, and guesses its real troubles and this one.
fn Clerk.diagnose(edit self, edit surgery: Surgery, hunch: Trouble) {
  @act(edit surgery, "cat", :call_next)
  for suspect in in_chair(surgery).mouth.troubles() + [hunch] {
    @act(edit surgery, "cat", :attend(:guess(suspect)))
  }
}

// Single turns would seldom earn anything, or reach closing time.
type Stint =
  | turn(Turn)
  | open
  | mind(Teammate, Number)
  | diagnose(hunch: Trouble)
  | cure(visits: Number)
  | dawdle

type Stints = List<Stint> where it.size <= 40

test "however a team spends its days, they go as a plain model says" (seed: u64, stints: Stints) {
  var surgery = Surgery(seed), clerk = Clerk {}
  for player in Teammate.all { _ = surgery.join(player.name) }
  for stint in [Stint.open] + stints {
    match stint {
      :turn(turn) => {
        clerk.act(edit surgery, turn.player.name, turn.action)
        clerk.wait(edit surgery, turn.pause)
      }
      :open => clerk.act(edit surgery, "bob", :open_day)
      :mind(player, number) => clerk.act(edit surgery, player.name, :mind(number))
      :diagnose(hunch) => clerk.diagnose(edit surgery, hunch)
      :cure(visits) => for _ in 0..visits { clerk.cure(edit surgery) }
      :dawdle => clerk.wait(edit surgery, 290)
    }
  }
}
