// The form for a new title and wording. `base` is the version that they're edited from. It's in the
// address, so that a reload doesn't pass off what was typed as an edit of a newer one.
import router
import ../../src/motion { Title, Wording }
import ../../src/motions { Details }
import ../../src/versions
import ../../src/wording { Content }
import ./changes { Changes }
import ./layout { Field, Shell }
import ./motion_parts { MotionLink }

view ReviseScreen(number: Int, edit base: Int = 1) at "/motions/{number}/revise" in Shell {
  live motion = await Server.motions.one(number)
  live edited = await Server.versions.one(number, @base)

  <title>"Revise motion {number}"</title>
  <header>
    <hgroup>
      <h1>"Revise the motion"</h1>
      <MotionLink motion={@motion.summary}/>
    </hgroup>
  </header>
  <RewordForm
    motion={@motion}
    base={@edited.row.version}
    base_content={@edited.content}
    refusal={@motion.revision_refusal}
    hint="This makes the next version. The earlier ones stay in the record."
    button="Save the revision"
    on.carry_on={@base = value}
    on.save={await Server.versions.revise(number, @edited.row.version, value)}
  />
}

// The form stays whatever happens to the motion, so that its writer keeps what they've typed.
view RewordForm(
  motion: Details,
  base: Int,
  base_content: Content,
  refusal: Text?,
  hint: Str,
  button: Str,
  on.carry_on: Int,
  on.save: Content,
) {
  var typed_title: Text = base_content.title
  var typed_wording: Text = base_content.wording

  // The writer's own save makes the form out of date too, and they aren't to be warned of that.
  var is_sent = false

  fn send(title: Title, wording: Wording) {
    @is_sent = true
    await on.save(Content { title, wording }) catch refused {
      @is_sent = false
      fail refused
    }

    router.push("/motions/{motion.summary.number}")
  }

  if not @is_sent {
    if refusal is some(reason) {
      <p class="alert warning" role="status">{reason}</p>
    } else if base != motion.version {
      <Superseded
        motion={motion}
        base={base}
        base_content={base_content}
        on.carry_on={on.carry_on(motion.version)}
      />
    }
  }
  <form class="card" key={motion.summary.number} on.submit={await send(form)}>
    <Field label="Title" name="title" value={edit @typed_title} required/>
    <div>
      <label>
        "Wording"
        <textarea class="tall" name="wording" value={edit @typed_wording} required></textarea>
      </label>
    </div>
    <p class="muted">{hint}</p>
    <footer>
      <button class="primary">{button}</button>
      <button type="button" on.click={router.push("/motions/{motion.summary.number}")}>
        "Cancel"
      </button>
    </footer>
  </form>
  <div class="stack own-changes">
    <h2>"Your changes to version {base}"</h2>
    <Changes before={base_content} title={@typed_title} wording={@typed_wording}/>
  </div>
}

view Superseded(motion: Details, base: Int, base_content: Content, on.carry_on) {
  <div class="stack superseded">
    <p class="alert warning" role="status">
      "You began from version {base}, and version {motion.version} has since made these changes. Work them into your text if you want to keep them."
    </p>
    <Changes before={base_content} title={motion.summary.title} wording={motion.wording}/>
    <div><button on.click={on.carry_on()}>"Carry on from version {motion.version}"</button></div>
  </div>
}
