// A little drawing of a member, who puts on a sun hat when there's somewhere to go.

pub type Mood = going | gaining | losing | left_out

pub view Portrait(name: Str, mood: Mood) {
  // The features come from the name, so that a member always looks the same.
  live seed = name.bytes.sum(byte => Int(byte))
  live is_happy = mood is :going | :gaining

  <svg class="portrait {mood.name}" viewBox="0 0 32 36" aria-hidden="true">
    <path class="coat" d="M4 36c0-8 5-11 12-11s12 3 12 11z"/>
    if @seed % 3 == 0 {
      <path class="trim" d="M11 25.5l5 6 5-6"/>
    } else if @seed % 3 == 1 {
      <path class="trim" d="M16 30v.1m0 3.4v.1"/>
    }
    if @seed % 5 < 3 {
      <path class="hair" d="M8 20a4 4 0 0 1-1-7 9.3 9.3 0 0 1 18 0 4 4 0 0 1-1 7z"/>
    }
    <circle class="head" cx="16" cy="17" r="8"/>
    <path class="eyes" d="M12.7 16.5v.1m6.6-.1v.1"/>
    if @seed % 2 == 0 {
      <path class="glasses" d="M15.2 16.5a2.5 2.5 0 1 0 0 .1h1.6a2.5 2.5 0 1 0 0-.2"/>
    }
    if @is_happy {
      <path class="mouth" d="M13.3 20.6q2.7 2.6 5.4 0"/>
      <path class="hat" d="M3.5 12.5q1-2.3 6-2.8.5-6.2 6.5-6.2t6.5 6.2q5 .5 6 2.8z"/>
    } else {
      <path class="mouth" d="M14 21.5h4"/>
    }
  </svg>
}
