// A motion's comments, and the form to add one.
import avatar { Avatar }
import icons { Icon }
import widgets/dialog
import widgets/relative_time { RelativeTime }
import ../../src/comments { Remark }

// `remarks` are the newest of the `total`, and `version` is the motion's current one.
pub view CommentList(number: Int, version: Int, remarks: [Remark], total: Int, on.show_earlier) {
  <div class="stack comments">
    <h2>
      if total == 0 { "No comments yet" } else { "{total.with_noun("comment", "comments")}" }
    </h2>
    if remarks.size < total {
      <div><button on.click={on.show_earlier()}>"Show earlier comments"</button></div>
    }
    if not remarks.is_empty() {
      <ol tabindex="-1">
        for remark in remarks {
          <RemarkRow
            number={number}
            remark={remark}
            is_on_earlier_version={remark.version < version}
          />
        }
      </ol>
    }
    <form
      on.submit={
        await Server.comments.add(number, form)
        form.reset()
      }
    >
      <div>
        <textarea
          name="text"
          aria-label="Your comment"
          placeholder="Every lab can comment, seated or not."
          required
        ></textarea>
      </div>
      <button>"Comment"</button>
    </form>
  </div>
}

view RemarkRow(number: Int, remark: Remark, is_on_earlier_version: Bool) {
  <li>
    <Avatar name={remark.author}/>
    <div>
      <p class="byline">
        <strong>{remark.author}</strong>
        <span class="muted lab">{remark.lab else "Facility manager"}</span>
        <RelativeTime class="muted" at={remark.written_at} is_past={true}/>
        if is_on_earlier_version {
          <a class="muted posted-under" href="/motions/{number}/versions/{remark.version}">
            "Posted under version {remark.version}"
          </a>
        }
      </p>
      <p class="written">{remark.text}</p>
    </div>
    if remark.may_delete {
      <button
        class="ghost icon small"
        aria-label="Delete your comment"
        on.click={
          if await dialog.confirm("Delete your comment?", accept: "Delete", is_destructive: true) {
            await Server.comments.delete(number, remark.id)
          }
        }
      >
        <Icon name={icons.trash_2}/>
      </button>
    }
  </li>
}
