fn rota_of(labs: Str, seats: Size) -> Rota {
  Rota { queue: labs.words().list().map(id => Text(id)), seats }
}

fn months(rota: Rota, count: Int) -> Text {
  List.filled_by(count, month => rota.seated(month).join("")).join(" ")
}

expect months(rota_of("a b c d e", 2), 6) == "ab cd ea bc de ab"
expect months(rota_of("a b c d", 3), 5) == "abc dab cda bcd abc"
expect months(rota_of("a b", 2), 2) == "ab ab"
expect empty.seated(7).is_empty()

expect rota_of("a b c d e", 2).full_rotation() == Rotation { months: 5, turns: 2 }
expect rota_of("a b c d e f", 4).full_rotation() == Rotation { months: 3, turns: 2 }
expect rota_of("a b", 2).full_rotation() == Rotation { months: 1, turns: 1 }

expect carried_on(["c", "a", "b"], ["a", "c", "d"]) == ["c", "a", "d"]

expect keeps_order(["c", "a", "b"], ["c", "b", "d"])
  and not keeps_order(["c", "a"], ["c", "d", "a"])

test "the seats go as they would if people really stood in a queue" {
  labs = each(1..=9)
  seats = each(1..=labs)
  rota = Rota { queue: List.filled_by(labs, number => "{number}"), seats }
  var line = copy rota.queue
  for month in 0..30 {
    expect rota.seated(month) == line[..seats]
    for _ in 0..seats {
      first = line.remove(0)
      line.push(first)
    }
  }
}
