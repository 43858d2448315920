// The forms for a revision and an amendment. `base` is the version that's being edited. It's in the
// address, so that a reload doesn't pass off what was typed as an edit of a newer one.
import router
import ../../src/amendments
import ../../src/motion { Title, Wording }
import ../../src/motions { Details }
import ../../src/versions
import ../../src/wording { Content }
import ./changes { Changes }
import ./layout { Field, Shell }
import ./motion_parts { MotionLink }

view ReviseScreen(number: Int, edit base: Int = 1) at "/motions/{number}/revise" in Shell {
  live motion = await Server.motions.one(number)
  live edited = await Server.versions.one(number, @base)

  <title>"Revise motion {number}"</title>
  <header>
    <hgroup>
      <h1>"Revise the motion"</h1>
      <MotionLink motion={@motion.summary}/>
    </hgroup>
  </header>
  <RewordForm
    motion={@motion}
    base={@edited.row.version}
    base_content={@edited.content}
    refusal={@motion.revision_refusal}
    hint="This makes the next version. The earlier ones stay in the record."
    button="Save the revision"
    on.carry_on={@base = value}
    on.save={await Server.versions.revise(number, @edited.row.version, value)}
  />
}

view AmendScreen(number: Int, edit base: Int = 1) at "/motions/{number}/amend" in Shell {
  live motion = await Server.motions.one(number)
  live edited = await Server.versions.one(number, @base)

  <title>"Amend motion {number}"</title>
  <header>
    <hgroup>
      <h1>"Offer an amendment"</h1>
      <MotionLink motion={@motion.summary}/>
    </hgroup>
  </header>
  <RewordForm
    motion={@motion}
    base={@edited.row.version}
    base_content={@edited.content}
    refusal={@motion.amendment_refusal}
    hint="{@motion.summary.lab} can accept or decline it. Your lab may offer five on this motion, and none can be edited or deleted."
    button="Offer the amendment"
    on.carry_on={@base = value}
    on.save={_ = await Server.amendments.offer(number, @edited.row.version, value)}
  />
}

// The form stays whatever happens to the motion, so that its writer keeps what they've typed.
view RewordForm(
  motion: Details,
  base: Int,
  base_content: Content,
  refusal: Text?,
  hint: Str,
  button: Str,
  on.carry_on: Int,
  on.save: Content,
) {
  var typed_title: Text = base_content.title
  var typed_wording: Text = base_content.wording

  // The writer's own save makes the form out of date too, and they aren't to be warned of that.
  var is_sent = false

  fn send(title: Title, wording: Wording) {
    @is_sent = true
    await on.save(Content { title, wording }) catch refused {
      @is_sent = false
      fail refused
    }

    router.push("/motions/{motion.summary.number}")
  }

  // A field that the writer hasn't touched would otherwise undo what the newer version did to it.
  fn carry_on() {
    if @typed_title == base_content.title { @typed_title = motion.summary.title }
    if @typed_wording == base_content.wording { @typed_wording = motion.wording }
    on.carry_on(motion.version)
  }

  if not @is_sent and refusal is some(reason) {
    <p class="alert warning" role="status">{reason}</p>
  }
  <form class="card" key={motion.summary.number} on.submit={await send(form)}>
    <Field label="Title" name="title" value={edit @typed_title} required/>
    <div>
      <label>
        "Wording"
        <textarea class="tall" name="wording" value={edit @typed_wording} required></textarea>
      </label>
    </div>
    <p class="muted">{hint}</p>
    <footer>
      <button class="primary">{button}</button>
      <button type="button" on.click={router.push("/motions/{motion.summary.number}")}>
        "Cancel"
      </button>
    </footer>
  </form>
  if not @is_sent and refusal is none and base != motion.version {
    <Superseded motion={motion} base={base} base_content={base_content} on.carry_on={carry_on()}/>
  }
  <div class="stack own-changes">
    <h2>"Your changes to version {base}"</h2>
    <Changes before={base_content} title={@typed_title} wording={@typed_wording}/>
  </div>
}

view Superseded(motion: Details, base: Int, base_content: Content, on.carry_on) {
  <div class="stack superseded">
    <p class="alert warning" role="status">
      "You began from version {base}, and version {motion.version} has since made these changes. Work in any that you want to keep, and carry on from there."
    </p>
    <Changes before={base_content} title={motion.summary.title} wording={motion.wording}/>
    <div><button on.click={on.carry_on()}>"Carry on from version {motion.version}"</button></div>
  </div>
}
