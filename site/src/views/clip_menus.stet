// The menu that adds a clip, and the one that each clip has.
import icons { Icon }
import widgets/menus { Menu, MenuItem }
import ../rules/clips { Clip, Dialogue, Narration }
import ../rules/times { Tenths, minute }
import ../state/edits
import ../state/forms
import ../state/player
import ../state/studio

pub view AddMenu() {
  // What earlier lessons have taught would make this too long, and can be taught from the table.
  live untaught = studio.current.phrases.keys()
    .filter(id => not studio.timeline.tracks.has(id) and not studio.timeline.played.is_known(id))

  <Menu class="primary">
    view label() { <Icon name={icons.plus}/>"Add" }
    <MenuItem on.click={forms.open(:phrase(none))}>
      <Icon name={icons.speech}/>"New phrase…"
    </MenuItem>
    <MenuItem
      on.click={forms.open(:dialogue(none, Dialogue { scene: Narration.of(""), turns: [] }))}
    >
      <Icon name={icons.messages_square}/>"Dialogue…"
    </MenuItem>
    <MenuItem on.click={forms.open(:narration(none, Narration.of("")))}>
      <Icon name={icons.mic}/>"Narration…"
    </MenuItem>
    <MenuItem on.click={forms.open(:practice(none, minute))}>
      <Icon name={icons.footprints}/>"Practice…"
    </MenuItem>
    if not @untaught.is_empty() { <hr/> }
    for id in @untaught {
      phrase = studio.current.phrases.get(id) else continue
      <MenuItem on.click={edits.add_clip(:teaching(id))}>"Teach {phrase.name()}"</MenuItem>
    }
  </Menu>
}

pub view ClipMenu(clip: Clip, start: Tenths, name: Str) {
  <Menu class="ghost icon" aria-label="Options for {name}">
    view label() { <Icon name={icons.ellipsis}/> }
    if not (clip.content is :teaching(phrase) and not studio.current.owns(phrase)) {
      <MenuItem on.click={forms.open_clip(clip)}>"Edit…"</MenuItem>
    }
    <MenuItem on.click={player.play_from(start)}>"Play from here"</MenuItem>
    if clip.content is not :teaching(_) {
      <MenuItem on.click={edits.add_clip(clip.content)}>"Add a copy"</MenuItem>
    }
    <MenuItem on.click={studio.change(lesson => lesson.remove_clip(clip.id))}>"Remove"</MenuItem>
  </Menu>
}
