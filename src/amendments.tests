import tasks
import server/scenarios { TestClient, day, move_clock }
import ./account { signed_in }
import ./labs { named_person_in }
import ./motions
import ./motions { four_hours, play_with_discussion, wait_until }
import ./proposing
import ./proposing { play_on_store_before_discussion, propose }
import ./setup { set_discussion_days }
import ./versions { describe, revise_to, six_hours, wording_of }
import ./voting { first_motion, vote }

pub const exemption = "At most four hours a day. Phantom scans are exempt."

// Offers an amendment to motion 1's current version, and returns its id.
pub fn amend_to(
  person: TestClient,
  text: motion.Wording,
  title: motion.Title = "Booking cap",
) -> Int {
  base = signed_in("admin").send(Server.motions.one(1)).version
  person.send(Server.amendments.offer(1, base, Content { title, wording: text }))
}

pub fn answer_as(name: Str, id: Int, decision: Decision) {
  signed_in(name).send(Server.amendments.answer(1, id, decision))
}

fn standings() -> Text {
  signed_in("admin").send(Server.amendments.list(1)).map(row => Text(row.standing.name)).join(" ")
}

fn not_offered(why: wording.Refusal) -> Text { "Your amendment wasn't offered. {why.message}" }
fn not_answered(why: wording.Refusal) -> Text { "Your answer wasn't saved. {why.message}" }

test "amendments are accepted, declined, overtaken or not taken up, and then voted on"
    with scenarios {
  play_with_discussion(() => {
    wait_until("03-02 12:00")
    gray = signed_in("gray")
    expect amend_to(signed_in("fox"), exemption) == 1
    expect amend_to(gray, "At most five hours a day.") == 2
    for name in ["ames", "fox", "admin"] {
      expect answer_as(name, 1, each(:accept, :decline)) fails e
        and e.message == not_answered(:not_own_to_answer)
    }

    wait_until("03-03 12:00")
    answer_as("hale", 1, :accept)
    second = gray.send(Server.versions.one(1, 2))
    expect second.content.wording == exemption
    expect describe(second.row.written) == "fox for Fox on 2027-03-02"
    expect second.row.accepted.map(describe) == "hale for Hale on 2027-03-03"
    expect answer_as("hale", 1, :decline) fails e and e.message == not_answered(:answered)
    for decision in Decision.all {
      expect answer_as("hale", 2, decision) fails e and e.message == not_answered(:out_of_date)
    }

    stale = Server.amendments.offer(1, 1, Content { title: "Cap", wording: "None." })
    expect gray.send(stale) fails e and e.message == not_offered(:superseded)
    expect amend_to(gray, exemption) fails e and e.message == not_offered(:no_change)
    answer_as("hale", amend_to(gray, six_hours), :decline)
    expect answer_as("hale", 3, :accept) fails e and e.message == not_answered(:answered)
    expect answer_as("hale", 4, :accept) fails e and e.kind is :not_found

    wait_until("03-07 23:59")
    _ = amend_to(signed_in("cruz"), exemption, "Daily cap")
    expect standings() == "accepted out_of_date declined waiting"
    wait_until("03-08 00:00")
    expect standings() == "accepted out_of_date declined not_taken_up"
    expect answer_as("hale", 4, :accept) fails e and e.message == not_answered(:locked)
    expect amend_to(gray, "None.") fails e and e.message == not_offered(:locked)

    wait_until("03-09 00:00")
    for name in ["ames", "bell", "diaz"] { vote(signed_in(name), 1, :yes) }
    passed = gray.send(Server.motions.one(1))
    expect passed.summary.outcome is :passed and (passed.version, passed.wording) == (2, exemption)

    move_clock(day * -5)
    expect answer_as("hale", 4, :accept) fails e and e.message == not_answered(:locked)
  })
}

test "a lab offers five amendments, and none is accepted after version 20" with scenarios {
  play_with_discussion(() => {
    (fox, hale) = (signed_in("fox"), signed_in("hale"))
    for hours in 5..10 { _ = amend_to(fox, "{hours} hours.") }
    for person in [copy fox, named_person_in("fay", "Fox")] {
      expect amend_to(person, "None.") fails e and e.message == not_offered(:last_amendment)
    }

    for person in [copy hale, signed_in("admin")] {
      expect amend_to(person, "None.") fails e and e.message == not_offered(:not_another_lab)
    }

    for hours in 2..=20 { revise_to(hale, "At most {hours} hours.") }
    expect amend_to(fox, "None.") fails e and e.message == not_offered(:last_amendment)
    (left, declined) = (amend_to(signed_in("gray"), "None."), amend_to(signed_in("eng"), "All."))
    expect answer_as("hale", left, :accept) fails e and e.message == not_answered(:last_version)
    answer_as("hale", declined, :decline)

    wait_until("03-04 12:00")
    hale.send(Server.proposing.withdraw(1))
    expect standings() == "out_of_date ".repeat(5) + "not_taken_up declined"
    expect answer_as("hale", left, :decline) fails e and e.message == not_answered(:withdrawn)

    // The limit is for each motion.
    other = propose(hale, "Quiet hours")
    expect fox.send(Server.amendments.offer(other, 1, Content { title: "Cap", wording: "None." }))
      == 1
  })
}

test "a motion that has no discussion can't be amended" with scenarios {
  play_on_store_before_discussion(() => {
    bell = signed_in("bell")
    offering = Server.amendments.offer(propose(signed_in("hale"), "New"), 1, Content {
      title: "Cap",
      wording: "None.",
    })

    set_discussion_days(signed_in("admin"), 7)
    expect bell.send(offering) fails e and e.message == not_offered(:no_discussion)
    expect amend_to(bell, "None.") fails e and e.message == not_offered(:no_discussion)
  })
}

test "if an amendment is accepted as its version is revised, just one of them is saved"
    with scenarios {
  play_with_discussion(() => {
    id = amend_to(signed_in("fox"), exemption)
    revising = Server.versions.revise(1, 1, Content { title: "Booking cap", wording: six_hours })
    rivals = [
      signed_in("hale").new_call(Server.amendments.answer(1, id, :accept)),
      named_person_in("hal", "Hale").new_call(revising),
    ]

    simulate(only: [], () => {
      replies = tasks.map_index(2, at => rivals[at].send())
      expect replies.map(it => it.status()).sorted() == [200, 403]
      expect signed_in("fox").send(Server.versions.list(1)).size == 2
      if replies[0].status() == 200 {
        expect (wording_of(2), standings()) == (exemption, "accepted")
        expect replies[1].contains(wording.Refusal.superseded.message)
      } else {
        expect (wording_of(2), standings()) == (six_hours, "out_of_date")
      }
    })
  })
}

test "when a lab's people all offer amendments at once, it still gets only five" with scenarios {
  play_with_discussion(() => {
    for hours in 5..9 { _ = amend_to(signed_in("fox"), "{hours} hours.") }
    rivals = ["fay", "fern", "finn"].map(name => {
      offering = Server.amendments.offer(1, 1, Content { title: "Cap", wording: "{name}'s." })
      named_person_in(name, "Fox").new_call(offering)
    })

    simulate(only: [], () => {
      expect tasks.map_index(3, at => rivals[at].send().status()).sorted() == [200, 403, 403]
      expect standings() == "waiting waiting waiting waiting waiting"
    })
  })
}
