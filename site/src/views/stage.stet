// What the student hears at the playhead, and the buttons that move it.
import icons { Icon }
import ../rules/blocks { Block }
import ../rules/cues { cue_for, role_of }
import ../rules/playhead { Heard }
import ../rules/times { clock }
import ../rules/wording { block_title }
import ../state/forms
import ../state/player
import ../state/speech
import ../state/studio
import ./parts { Arabic, IconButton }

pub view Stage() {
  <section class="stage dark" aria-label="At the playhead">
    if player.heard is some(heard) {
      <CurrentLine heard={heard}/>
      <Progress block={heard.block}/>
    } else if studio.timeline.end > 0 {
      <div class="line"><p class="words">"That’s the end of the lesson."</p></div>
    } else {
      <div class="line">
        <p class="words">"There’s nothing to hear yet."</p>
        <button class="begin" on.click={forms.open(:phrase(none))}>"Teach a first phrase"</button>
      </div>
    }
    <Transport/>
  </section>
}

view CurrentLine(heard: Heard) {
  cue = cue_for(studio.timeline.played, heard.line.says)

  <p class="eyebrow">
    <b>{cue.voice.label}</b>" · {block_title(studio.timeline.played, heard.block.kind)}"
  </p>
  <div class="line">
    if not cue.voice.speaks_arabic() {
      <p class="words" class.hushed={cue.voice == :nobody}>{cue.english}</p>
      match heard.line.says {
        :silence(id) => <p class="gloss">"“{studio.current.phrase(id).meaning}”"</p>
        :turn_silence(turn) => <p class="gloss">"“{studio.current.phrase(turn.phrase).meaning}”"</p>
        :echo(id) => <p class="gloss">{studio.current.phrase(id).name()}</p>
        else => {}
      }
    } else {
      <p class="words"><Arabic text={cue.arabic}/></p>
      <p class="gloss">
        if not cue.sound.is_empty() { <i>{cue.sound}</i>" · " } {cue.english}
      </p>
    }
  </div>
}

// A bar for each line of the block, which fills as that line plays.
view Progress(block: Block) {
  <ol class="progress">
    for at, line in block.lines key at {
      played = (player.position - line.span.start).clamp(0, line.span.length())
      <li style.flex-grow={line.span.length()} class.current={line.span.has(player.position)}>
        <span class="bar"><span style.width="{100 * played / line.span.length()}%"></span></span>
        {role_of(line.says)}
      </li>
    }
  </ol>
}

view Transport() {
  <div class="transport">
    <button class="play" disabled={studio.timeline.end == 0} on.click={player.toggle()}>
      if player.is_playing {
        <Icon name={icons.pause}/>"Pause"
      } else {
        <Icon name={icons.play}/>"Play"
      }
    </button>
    <IconButton icon={icons.skip_back} label="Previous line" on.click={player.previous_line()}/>
    <IconButton icon={icons.skip_forward} label="Next line" on.click={player.next_line()}/>
    <IconButton
      icon={if speech.is_on { icons.volume_2 } else { icons.volume_x }}
      label="Read aloud"
      aria-pressed={speech.is_on}
      on.click={speech.toggle()}
    />
    <time>"{clock(player.position)} / {clock(studio.timeline.end)}"</time>
  </div>
}
