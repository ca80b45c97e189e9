// Biscuit, the cat.

pub type Mood = content | curious | cross | asleep

pub view CatFace() {
  <svg viewBox="-34 -36 68 62" aria-hidden="true"><Head mood={:content}/></svg>
}

// She's on her vacuum, which is seen from the side for once.
pub view Portrait(mood: Mood) {
  <svg viewBox="-56 -64 104 118" aria-hidden="true">
    <path class="vacuum-side" d="M-44 22v15a44 15 0 0 0 88 0v-15Z"/>
    <path class="vacuum-bumper" d="M-4 45a44 15 0 0 0 45-10"/>
    <ellipse class="vacuum-top" cy="22" rx="44" ry="15"/>
    <circle class="vacuum-lamp" cx="31" cy="25" r="3"/>
    <SittingCat mood={mood}/>
  </svg>
}

// She sits upright on the origin, whichever way the vacuum is facing.
pub view SittingCat(mood: Mood = :curious) {
  curl = "M-14 14C-40 18-44-2-38-14C-34-24-42-32-48-28"

  <g class="wag">
    <path class="tail-fur" d={curl}/>
    <path class="tail-stripes" d={curl}/>
  </g>
  <path class="fur" d="M-15-24C-30-4-30 24-12 24H12C30 24 30-4 15-24Z"/>
  <path class="stripes" d="M-24 2h7M-25 11h7M24 2h-7M25 11h-7"/>
  <ellipse class="cream" cy="0" rx="10" ry="15"/>
  for x in [-9, 9] { <ellipse class="cream" cx={x} cy="22" rx="7.5" ry="5"/> }
  <g transform="translate(0 -30) scale(0.9)"><Head mood={mood}/></g>
}

pub view SleepingCat() {
  curl = "M36 6C44 32 10 36-12 31"

  <g class="breathe">
    <ellipse class="fur" cx="5" cy="2" rx="38" ry="28"/>
    <path class="stripes" d="M12-24l-2 11M23-20l-4 10M33-13l-7 8"/>
  </g>
  <path class="tail-fur" d={curl}/>
  <path class="tail-stripes" d={curl}/>
  <g transform="translate(-17 4) rotate(-14) scale(0.85)"><Head mood={:asleep}/></g>
  <text class="snore" x="8" y="-34">"z Z"</text>
}

// The head is about 60 units wide, with its nose near the origin.
view Head(mood: Mood) {
  <path class="fur" d="M-27-4Q-31-24-25-33Q-14-30-8-21H8Q14-30 25-33Q31-24 27-4Z"/>
  <path class="pink" d="M-23-14Q-25-22-23-27Q-17-24-14-20ZM23-14Q25-22 23-27Q17-24 14-20Z"/>
  <ellipse class="fur" cy="0" rx="29" ry="23"/>
  <path class="stripes" d="M0-21v8M-8-20l1 6M8-20l-1 6M-27-1h5M27-1h-5"/>
  <ellipse class="cream" cy="11" rx="13" ry="10"/>
  <Eyes mood={mood}/>
  <path class="pink" d="M-3.5 4h7l-3.5 4.5Z"/>
  <path
    class="line"
    d={if mood == :cross { "M0 8v3M-5 15q5-6 10 0" } else { "M-7 11q4 5 7-2q3 7 7 2" }}
  />
  <path class="whiskers" d="M-17 8l-15-2M-17 12l-14 3M17 8l15-2M17 12l14 3"/>
}

view Eyes(mood: Mood) {
  if mood == :asleep {
    <path class="line" d="M-18-2q6 6 12 0M6-2q6 6 12 0"/>
    return
  }

  <g class="eyes">
    for x in [-12, 12] {
      <ellipse class="pupil" cx={x} cy="-2" rx={if mood == :curious { 5 } else { 4 }} ry="5.5"/>
      <circle class="cream" cx={x + 1} cy="-4" r="1.6"/>
    }
  </g>
  if mood == :cross {
    <path class="fur" d="M-19-11h14v7l-14-4ZM19-11h-14v7l14-4Z"/>
    <path class="line" d="M-18-8l12 4M18-8l-12 4"/>
  }
}

// The tail curls into a question mark over a log's entry.
pub view Tail() {
  curl = "M19 62C17 50 19 44 25 39C35 31 30 20 20 20C14 20 11 24 11 28"

  <svg class="tail" viewBox="0 13 40 43" aria-hidden="true">
    <g class="swish">
      <path class="tail-fur" d={curl}/>
      <path class="tail-stripes" d={curl}/>
      <circle class="cream" cx="11" cy="28" r="4.5"/>
    </g>
  </svg>
}
