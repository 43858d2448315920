// How one group's seats rotate. The labs stand in a queue. Each month those at the front take the
// seats, and then go to the back. So the seats of any month follow from the first month's queue,
// and nothing has to run when a month begins.
part fairness

// `queue` has the labs' ids, as they stand in the rota's first month. Months are counted from that
// one, which is 0.
pub data Rota { queue: List<Text>, seats: Size }
  where has_no_repeats(queue) and can_share(seats, queue.size)

pub fn has_no_repeats(ids: [Text]) -> Bool {
  claim result == ids.all_distinct(id => id)

  for at, id in ids {
    if ids[..at].has(id) { return false }
  }

  true
}

// A group that has labs has at least one seat, and no seat is left empty.
pub fn can_share(seats: Int, labs: Int) -> Bool { seats == labs == 0 or 1 <= seats <= labs }

pub const empty = Rota { queue: [], seats: 0 }

// How far round the queue the seats have moved.
fn Rota.front(self, month: Size) -> Size {
  if @queue.is_empty() { return 0 }
  Int(i128(month) * i128(@seats) % i128(@queue.size))
}

pub fn Rota.queue_in(self, month: Size) -> List<Text> {
  front = @front(month)
  @queue[front..] + @queue[..front]
}

// Returns the labs that hold the seats in that month.
pub fn Rota.seated(self, month: Size) -> List<Text> {
  // Every seat is filled from this group, and no lab holds two.
  claim result.size == @seats and result.all_distinct(id => id)
  claim every id in result { @queue.has(id) }

  @queue_in(month)[..@seats].list()
}

// A full rotation takes `months`, and seats each lab for `turns` of them.
pub data Rotation { months: Size, turns: Size }

// Returns the shortest rotation after which the queue is back as it began.
pub fn Rota.full_rotation(self) -> Rotation {
  claim result.months * @seats == result.turns * @queue.size
  claim if not @queue.is_empty() { result.months >= 1 and result.turns >= 1 }

  labs = @queue.size
  for months in 1..labs {
    if @front(months) == 0 {
      return Rotation { months, turns: Int(i128(months) * i128(@seats) / i128(labs)) }
    }
  }

  Rotation { months: labs, turns: @seats }
}

// How many labs are ahead of this one. If it isn't in the queue, they all are.
pub fn place_in(queue: [Text], id: Str) -> Size { queue.find(id) else queue.size }

// Whether no lab in the new queue has got ahead of one that it was behind in the old.
pub fn keeps_order(old_queue: [Text], new_queue: [Text]) -> Bool {
  claim result == every i in 0..new_queue.size {
    every j in i + 1..new_queue.size {
      place_in(old_queue, new_queue[i]) <= place_in(old_queue, new_queue[j])
    }
  }

  every i in 1..new_queue.size {
    place_in(old_queue, new_queue[i - 1]) <= place_in(old_queue, new_queue[i])
  }
}

// Returns the queue that `labs` start a new plan with, given how the old one stood. Those who stay
// keep their order, and those who are new to the group join the back.
pub fn carried_on(old_queue: [Text], labs: [Text]) -> List<Text> {
  claim every id: Text { result.has(id) == labs.has(id) }
  claim if has_no_repeats(old_queue) { keeps_order(old_queue, result) }

  old_queue.filter(id => labs.has(id)) + labs.filter(id => not old_queue.has(id))
}
