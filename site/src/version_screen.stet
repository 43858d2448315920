// One version of a motion, and the list of them all.
import ../../src/motions
import ../../src/versions { VersionRow }
import ./changes { ComparedText }
import ./layout { Shell }
import ./motion_parts { MotionLink }
import ./words

view VersionScreen(number: Int, version: Int) at "/motions/{number}/versions/{version}" in Shell {
  live motion = await Server.motions.one(number)
  live shown = await Server.versions.one(number, version)

  <title>"Version {version} of motion {number}"</title>
  <header>
    <hgroup>
      <h1>"Version {version}"</h1>
      <MotionLink motion={@motion.summary}/>
    </hgroup>
    <span class="badge" class.primary={version == @motion.version}>
      if version == @motion.version { "Current" } else { "Earlier version" }
    </span>
  </header>
  <p class="credits written">{credits_of(@shown.row)}</p>
  <ComparedText content={@shown.content} before={@shown.previous} before_version={version - 1}/>
}

pub view VersionList(number: Int, rows: [VersionRow]) {
  <div class="versions">
    <h2>"Versions"</h2>
    <ul class="list whole">
      for row in rows {
        <li>
          <div class="two-lines">
            <a href="/motions/{number}/versions/{row.version}">"Version {row.version}"</a>
            <small>{credits_of(row)}</small>
          </div>
          if row.version == rows.size { <span class="badge primary">"Current"</span> }
        </li>
      }
    </ul>
  </div>
}

fn credits_of(row: VersionRow) -> Text {
  written = words.describe_credit("Written", row.written)
  accepted = row.accepted else return written
  "{written} {words.describe_credit("Accepted", accepted)}"
}
