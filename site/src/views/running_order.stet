// The teacher's clips as a list, which she puts in order by dragging or with the keys.
import extra/sortable { Sortable }
import ../rules/clips { Clip }
import ../rules/times { Span, clock }
import ../rules/wording { clip_detail, clip_title, kind_of, part_notes }
import ../state/player
import ../state/studio
import ./clip_menus { AddMenu, ClipMenu }
import ./parts { ClipIcon, clip_hue }

data Row { clip: Clip, span: Span, title: Text, detail: Text, notes: List<Text> }

live rows = studio.timeline.blocks.filter_map(block => {
  :clip(clip) = block.kind else return none
  some(Row {
    clip,
    span: block.span,
    title: clip_title(studio.timeline.played, clip.content),
    detail: clip_detail(studio.timeline.played, clip.content),
    notes: part_notes(block),
  })
})

// Two dialogues have the same title, so a label has the time as well.
fn Row.label(self) -> Text { "{@title} at {clock(@span.start)}" }

pub view RunningOrder() {
  <section class="panel order" aria-label="Clips">
    <header><h2>"Clips"</h2><div class="tools"><AddMenu/></div></header>
    if @rows.is_empty() {
      <p class="hint">
        "Nothing is on the timeline yet. Teach a phrase, and its reviews are woven in for you."
      </p>
    }
    <Sortable
      items={@rows}
      id={row => row.clip.id}
      name={row => row.label()}
      label="Running order"
      on.move={studio.change(lesson => lesson.move_clip(value.id, value.to.index))}
    >
      view row(row) { <ClipRow row={row}/> }
    </Sortable>
  </section>
}

view ClipRow(row: Row) {
  <div class="clip-row" class.playing={row.span.has(player.position)}>
    <span
      class="clip-badge tinted is-{kind_of(row.clip.content).name}"
      style.--hue={clip_hue(row.clip.content)}
    >
      <ClipIcon content={row.clip.content}/>
    </span>
    <div class="clip-words">
      <strong>{row.title}</strong>
      <small>{row.detail}</small>
      for note in row.notes { <small class="part">{note}</small> }
    </div>
    <time>{clock(row.span.start)}</time>
    <ClipMenu clip={row.clip} start={row.span.start} name={row.label()}/>
  </div>
}
