// Small pieces that several views share.
import icons { Icon }
import ../rules/clips { Content }
import ../rules/hues { hue }

// Only a teaching clip has a hue. style.css colors the other kinds.
pub fn clip_hue(content: Content) -> Int {
  if content is :teaching(phrase) { hue(phrase) } else { 0 }
}

pub view ClipIcon(content: Content) {
  match content {
    :teaching(_) => <Icon name={icons.speech}/>
    :dialogue(_) => <Icon name={icons.messages_square}/>
    :narration(_) => <Icon name={icons.mic}/>
    :practice(_) => <Icon name={icons.footprints}/>
  }
}

pub view Arabic(text: Str) {
  <bdi class="arabic" lang="ar" dir="rtl">{text}</bdi>
}

pub view IconButton(icon: icons.Drawing, label: Str, ...button) {
  <button type="button" class="ghost icon" aria-label={label} data-tip={label} ...>
    <Icon name={icon}/>
  </button>
}
