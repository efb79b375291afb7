// The picture that's attached to a form. All eight answers are in it.
import ../form { Answer, Form }
import ./props { Prop, coat_color, ink, plumage_color }

table sky_color(temper: Answer) -> Literal {
  :gloomy  => "#ccd5dd"
  :furious => "#f6cdb0"
  else     => "#d5ecef"
}

pub view Likeness(form: Form) {
  described = form.answers.map(answer => Text(answer.label)).join(", ")

  <svg class="likeness" viewBox="0 0 420 160" role="img" aria-label="Likeness: {described}">
    <rect width="420" height="160" fill={sky_color(form.answer(:temper))}/>
    <path d="M0 104q70-26 170-4t250-14v74H0z" fill="#c3d7a0"/>
    <path d="M0 118q120-10 220 0t200-4v46H0z" fill="#aecb86"/>
    <g stroke={ink} stroke-width="1.5" stroke-linejoin="round" stroke-linecap="round">
      <g transform="translate(352 8) scale(.9)"><Prop answer={form.answer(:temper)}/></g>
      <g transform="translate(10 24) scale(1.65)" stroke-width="1">
        <Prop answer={form.answer(:dwelling)}/>
      </g>
      <g transform="translate(334 68) scale(1.25)" stroke-width="1.2">
        <Prop answer={form.answer(:bathing)}/>
      </g>
      <g transform="translate(104 44)"><Keeper occupation={form.answer(:occupation)}/></g>
      <g transform="translate(62 111) scale(.75)" stroke-width="2">
        <Prop answer={form.answer(:purpose)}/>
      </g>
      <g transform="translate(172 30)"><Goose form={form}/></g>
      <g transform="translate(288 116) scale(.62)" stroke-width="2.4">
        <Prop answer={form.answer(:diet)}/>
      </g>
    </g>
  </svg>
}

view Keeper(occupation: Answer) {
  <path d="M23 90v14h-6M37 90v14h6" fill="none" stroke-width="4"/>
  <path d="M11 58L9 92h42l-2-34" fill={coat_color(occupation)}/>
  <Prop answer={occupation}/>
  <path d="M23 63l18 2-2 22-18-2z" fill="#fff4dc"/>
  <path d="M26 69l10 1M26 74l10 1M25 79l7 1" stroke-width="1"/>
}

// The goose is about 115 units wide and 122 tall, and faces right.
pub view Goose(form: Form) {
  plumage = form.answer(:plumage)

  <path d="M42 102v14l-4 5h16l-10-5v-14M58 102v14l-4 5h16l-10-5v-14" fill="#ee9a3a"/>
  <path
    class="prop prop-{plumage.name}"
    d="M2 62q18 8 36 3 22-5 30 0c5-10-2-24 0-38 2-18 28-18 29-1q0 9-11 12c-2 14 10 26 8 42-2 20-22 26-44 26C22 106 6 88 2 62z"
    fill={plumage_color(plumage)}
  />
  <path d="M66 77c2 18-30 22-44 0q10 3 18 0M34 85q8 2 15-1" fill="none"/>
  <Face temper={form.answer(:temper)}/>
  <g transform="translate(57 -12) rotate(-8) scale(.7)" stroke-width="2.1">
    <Prop answer={form.answer(:headwear)}/>
  </g>
}

view Face(temper: Answer) {
  match temper {
    :placid => {
      <path d="M95 22l18 7-19 5q-3-6 1-12z" fill="#ee9a3a"/>
      <path d="M82 27q3-4 6 0" fill="none"/>
    }
    :gloomy => {
      <path d="M96 24l14 14-18-3q-1-6 4-11z" fill="#ee9a3a"/>
      <path d="M81 25l7-3M85 27v1.5"/>
      <path d="M83 32q-4 6 0 6t0-6z" fill="#77b9dd" stroke-width=".8"/>
    }
    else => {
      <path d="M95 22l18-3-13 9 12 8-18-2q-3-6 1-12z" fill="#ee9a3a"/>
      <path d="M81 22l8 4M85 27v1.5M119 19l6-4M120 28h8M119 36l6 4"/>
    }
  }
}
