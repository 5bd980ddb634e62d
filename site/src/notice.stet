// Something in a show that needs attention. It's a value, so that a panel can tell if it has any.

pub type Tone = warning | danger

pub data Notice { key id: Text, tone: Tone, heading: Text, text: Text }

// These go in a list whose class is "notices".
pub view NoticeItems(notices: [Notice]) {
  for notice in notices {
    <li class="notice" data-tone={notice.tone.name}>
      <strong>{notice.heading}</strong><p>{notice.text}</p>
    </li>
  }
}
