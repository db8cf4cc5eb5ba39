// The seats on the team. The allowance of lines belongs to the seat, and the next player takes the
// first free one as it was left, so reconnecting earns nobody a new burst.
import rate_limit { Bucket }
import ./inbox { pace }

const max_players = 100

pub shared port Seats = Bench { take_free, allowance, set_allowance, vacate }

pub unique type Seat { pub readonly number: Size } cleanup Seats.vacate(number)

data SeatState { allowance: Bucket, is_taken: Bool = false }

pub type Bench { seats: List<SeatState> }

pub fn new(now: MonotonicTime) -> Bench {
  Bench { seats: List.filled(max_players, SeatState { allowance: Bucket.full(pace, now) }) }
}

// Returns none if the team is full.
fn Bench.take_free(edit self) -> Seat? {
  number = try @seats.find_where(state => not state.is_taken)
  @seats[number].is_taken = true
  Seat { number }
}

fn Bench.allowance(self, number: Size) -> Bucket { @seats[number].allowance }

fn Bench.set_allowance(edit self, number: Size, allowance: Bucket) {
  @seats[number].allowance = allowance
}

fn Bench.vacate(edit self, number: Size) { @seats[number].is_taken = false }

test "there are 100 seats, and one that's dropped is free again" {
  with Seats = new(Clock.monotonic()) {
    var taken = List<Seat>()
    while Seats.take_free() is some(seat) { taken.push(seat) }
    expect taken.size == 100
    _ = taken.remove(7)
    expect Seats.take_free() is some(seat) and seat.number == 7
  }
}
