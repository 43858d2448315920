// The proof that a rota is fair. None of this is compiled.
part of rota

// Months are counted in a Size, which outlasts any scanner.
pub spec fn can_count(first: Size, count: Size) -> Bool { first + count <= Size.largest() }

// In how many of the `count` months from `first` a lab is seated.
pub spec fn Rota.times_seated(self, lab: Text, first: Size, count: Size) -> Int {
  require can_count(first, count)

  if count == 0 { return 0 }
  @times_seated(lab, first, count - 1) + if @seated(first + count - 1).has(lab) { 1 } else { 0 }
}

// Every lab is seated equally often over a full rotation, whichever month that's counted from.
pub proof fn full_rotation_is_equal(rota: Rota, place: Size, first: Size) {
  spec rotation = rota.full_rotation()

  require place < rota.queue.size and can_count(first, rotation.months)

  claim rota.times_seated(rota.queue[place], first, rotation.months) == rotation.turns

  turns_add_up(rota, place, first, rotation.months)
}

// Over any run of months at all, no lab is more than one turn ahead of another.
pub proof fn nobody_falls_behind(rota: Rota, a: Size, b: Size, first: Size, count: Size) {
  require a < rota.queue.size and b < rota.queue.size and can_count(first, count)
  claim rota.times_seated(rota.queue[a], first, count)
    <= rota.times_seated(rota.queue[b], first, count) + 1

  turns_add_up(rota, a, first, count)
  turns_add_up(rota, b, first, count)
}

// How many labs are ahead, in this month, of the one that began at `place`.
spec fn Rota.ahead_of(self, place: Size, month: Size) -> Int {
  if place >= @front(month) { place - @front(month) } else { place - @front(month) + @queue.size }
}

// Each month a lab moves up by the number of seats, and each turn sends it back by the queue's
// length. So its turns can be counted from where it started and where it is now.
proof fn turns_add_up(rota: Rota, place: Size, first: Size, count: Size) {
  require place < rota.queue.size and can_count(first, count)
  claim rota.times_seated(rota.queue[place], first, count) * rota.queue.size
    == count * rota.seats + rota.ahead_of(place, first + count) - rota.ahead_of(place, first)

  if count > 0 {
    turns_add_up(rota, place, first, count - 1)
    seated_at_the_front(rota, place, first + count - 1)
    front_moves_on(rota, first + count - 1)
  }
}

// From one month to the next, a lab moves up by the number of seats, or round to the back.
pub proof fn a_lab_moves_up(rota: Rota, lab: Text, month: Size) {
  require rota.queue.has(lab) and can_count(month, 1)

  spec moved = place_in(rota.queue_in(month), lab) - rota.seats
  claim place_in(rota.queue_in(month + 1), lab)
    == if moved >= 0 { moved } else { moved + rota.queue.size }

  front_moves_on(rota, month)
  spec place = place_in(rota.queue, lab)
  prove rota.queue_in(month)[rota.ahead_of(place, month)] == lab
  prove rota.queue_in(month + 1)[rota.ahead_of(place, month + 1)] == lab
}

proof fn seated_at_the_front(rota: Rota, place: Size, month: Size) {
  require place < rota.queue.size
  claim rota.seated(month).has(rota.queue[place]) == (rota.ahead_of(place, month) < rota.seats)
}

proof fn front_moves_on(rota: Rota, month: Size) {
  require not rota.queue.is_empty() and can_count(month, 1)

  spec moved = rota.front(month) + rota.seats
  claim rota.front(month + 1)
    == if moved < rota.queue.size { moved } else { moved - rota.queue.size }
}
