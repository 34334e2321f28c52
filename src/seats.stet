// Limits the audience. Listeners stay for as long as they like, so if they could take every
// connection, the studio could never get back in.

// A panic in a shared type's method would end the whole process.
must only panic explicitly

pub shared port Seats = Hall { take_seat, free_seat, capacity, count_taken }

pub type Hall { seats: Int, taken: Set<Size> = Set(), last_id: Size = 0 }

pub unique type Seat { id: Size } cleanup Seats.free_seat(id)

pub fn new(capacity: Int) -> Hall { Hall { seats: capacity } }

// Returns none if they're all taken.
pub fn Hall.take_seat(edit self) -> Seat? {
  if @taken.size >= @seats { return none }
  @last_id += 1
  @taken.add(@last_id)
  Seat { id: @last_id }
}

pub fn Hall.capacity(self) -> Int { @seats }

pub fn Hall.count_taken(self) -> Size { @taken.size }

pub fn Hall.free_seat(edit self, id: Size) { @taken.swap_remove(id) }
