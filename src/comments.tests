import test_tabs { css }
import server/scenarios { becomes_true, day, wait }
import ./account { signed_in }
import ./helpers { named_person_in, person_in, propose }
import ./motions
import ./scenes { play_with_motion }

test "a lab with no seat and the manager comment on a motion" with scenarios, test_tabs {
  play_with_motion(() => {
    (fox, admin) = (person_in("Fox"), signed_in("admin"))
    admin.send(Server.comments.add(propose(fox, "Another motion"), "About something else."))
    tab = fox.open_tab("/motions/1")
    expect tab.is_visible("No comments yet")
    tab.type("Your comment", "We scan at night.")
    tab.click("Comment")
    expect tab.value("Your comment") == ""

    admin.send(Server.comments.add(1, "<b>Nobody</b> is on call then."))
    expect becomes_true(15s, () => tab.is_visible("2 comments"))
    expect tab.texts(css(".comments .written"))
      == ["We scan at night.", "<b>Nobody</b> is on call then."]
    expect tab.texts(css(".comments .lab")) == ["Fox", "Facility manager"]
    expect fox.send(Server.motions.list()).map(motion => motion.comments) == [1, 2]

    tab.click("Delete your comment")
    tab.click("Delete")
    expect tab.texts(css(".comments .written")) == ["<b>Nobody</b> is on call then."]
  })
}

test "only its author deletes a comment, and one needs a motion" with scenarios {
  play_with_motion(() => {
    hale = signed_in("hale")
    expect hale.send(Server.comments.add(2, "Hello?")) fails e and e.kind is :not_found
    hale.send(Server.comments.add(1, "Please vote."))
    deleting = Server.comments.delete(1, hale.send(Server.comments.on_motion(1))[0].id)
    for other in [named_person_in("hal", "Hale"), signed_in("admin")] {
      expect other.send(deleting) fails e and e.message == "Only its author can delete a comment."
    }

    hale.send(deleting)
    expect hale.send(deleting) fails e and e.message == "That comment has already been deleted."
  })
}

test "one person can write 100 comments in a day and no more, on any motions" with scenarios {
  play_with_motion(() => {
    hale = signed_in("hale")
    other = propose(hale, "Another motion")
    for at in 0..100 {
      hale.send(Server.comments.add(if at < 50 { 1 } else { other }, "Again"))
    }

    one_more = Server.comments.add(1, "One more")
    expect hale.send(one_more) fails e and e.message.contains("100 comments today")
    named_person_in("hal", "Hale").send(one_more)
    wait(day)
    hale.send(one_more)
    expect hale.send(Server.motions.one(1)).summary.comments == 52
  })
}

test "a comment that's deleted no longer counts toward the day's 100" with scenarios {
  play_with_motion(() => {
    (hale, commenting) = (signed_in("hale"), Server.comments.add(1, "Again"))
    for _ in 0..100 { hale.send(commenting) }
    expect hale.send(commenting) fails e and e.message.contains("100 comments today")
    hale.send(Server.comments.delete(1, hale.send(Server.comments.on_motion(1))[0].id))
    hale.send(commenting)
    expect hale.send(commenting) fails e and e.message.contains("100 comments today")
  })
}

test "a motion with many comments shows the newest, and the rest on request"
    with scenarios, test_tabs {
  play_with_motion(() => {
    (writers, texts) = ([signed_in("hale"), signed_in("admin")], List.filled_by(102, at => "#{at}"))
    for at, text in texts { writers[at % 2].send(Server.comments.add(1, text)) }
    tab = person_in("Ames").open_tab("/motions/1")
    expect tab.is_visible("102 comments") and tab.is_visible("Vote yes")
    expect tab.texts(css(".comments .written")) == texts[2..]

    tab.type("Your comment", "Half written")
    tab.click("Show earlier comments")
    expect tab.texts(css(".comments .written")) == texts
    expect tab.value("Your comment") == "Half written"
      and not tab.is_visible("Show earlier comments")
  })
}
