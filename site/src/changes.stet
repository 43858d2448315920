// A motion's text, and what one text adds to another and removes from it.
import extra/diff_view
import extra/prose_diff
import ../../src/wording { Content }

// The new text is plain, since what's being typed may not be a valid title or wording yet.
pub view Changes(before: Content, title: Str, wording: Str) {
  <div class="card stack changes">
    <Part label="Title" before={before.title} after={title}/>
    <Part label="Wording" before={before.wording} after={wording}/>
  </div>
}

view Part(label: Str, before: Str, after: Str) {
  <div>
    if before == after {
      <small class="muted">"{label}: no change"</small>
    } else {
      <small class="muted">{label}</small>
      <diff_view.Prose before={prose_diff.from_text(before)} after={prose_diff.from_text(after)}/>
    }
  </div>
}

// A version or an amendment in full, after what it changes.
pub view ComparedText(content: Content, before: Content?, before_version: Int) {
  if before is some(earlier) {
    <h2>"Changes to version {before_version}"</h2>
    <Changes before={earlier} title={content.title} wording={content.wording}/>
    <h2>"In full"</h2>
  }
  <div class="card stack full-text">
    <h3 class="written">{content.title}</h3>
    <p class="written">{content.wording}</p>
  </div>
}
