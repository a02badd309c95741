// A chart of detection times. A row has a dot for each catch, and a bar out to their average.
import ../night
import ../report { Group }
import ../wording { seconds_text }

pub view Comparison(title: Str, groups: [Group]) {
  <figure aria-label={title}>
    <figcaption><h3>{title}</h3><span>"average"</span><span>"caught"</span></figcaption>
    <ul>
      for group in groups key group.label { <Row group={group}/> }
    </ul>
    <div class="axis" aria-hidden="true">
      <div>
        for seconds in [0, 30, 60, 90] {
          <span style.left="{percent(seconds * 1000)}%">"{seconds}"</span>
        }
      </div>
      <span>"seconds"</span>
    </div>
  </figure>
}

view Row(group: Group) {
  <li>
    <span>{group.label}</span>
    <div class="track">
      if group.average() is some(average) {
        <div class="bar" style.width="{percent(average)}%"></div>
      }
      for i, delay in group.delays key i {
        <div class="dot" style.left="{percent(delay)}%" title={seconds_text(delay)}></div>
      }
    </div>
    <strong>{group.average().map(seconds_text) else "–"}</strong>
    <span class.all-missed={group.delays.is_empty() and group.missed > 0}>
      "{group.delays.size}/{group.delays.size + group.missed}"
    </span>
  </li>
}

// The track is as long as the night.
fn percent(delay: Int) -> F64 { (F64(delay) * 1000.0 / F64(night.length)).round() / 10.0 }
