// A small drawing for each answer. Each fills a square of 60 units, and stands on the line y = 58.
import ../form { Answer }

pub const ink: Literal = "#33291f"

pub table plumage_color(plumage: Answer) -> Literal {
  :brown => "#b57f4f"
  :slate => "#71839b"
  else   => "#fffdf6"
}

pub view Pictogram(answer: Answer) {
  <svg class="pictogram" viewBox="0 0 60 60" aria-hidden="true">
    <g stroke={ink} stroke-width="2.4" stroke-linejoin="round" stroke-linecap="round">
      <Prop answer={answer}/>
    </g>
  </svg>
}

pub view Prop(answer: Answer) {
  <g class="prop prop-{answer.name}">
    match answer.field {
      :occupation => <Bust occupation={answer}/>
      :dwelling => <Dwelling answer={answer}/>
      :plumage => <Feather plumage={answer}/>
      :temper => <Weather temper={answer}/>
      :headwear => <Hat answer={answer}/>
      :bathing => <Water answer={answer}/>
      :diet => <Food answer={answer}/>
      :purpose => <Equipment answer={answer}/>
    }
  </g>
}

pub table coat_color(occupation: Answer) -> Literal {
  :baker => "#fffdf6"
  :vicar => "#45404a"
  else   => "#2f5596"
}

view Bust(occupation: Answer) {
  <path d="M11 59q1-14 19-14t19 14" fill={coat_color(occupation)}/>
  <circle cx="30" cy="33" r="12.5" fill={if occupation is :vicar { "#c98f65" } else { "#f3c9a2" }}/>
  <path d="M25.5 32v1.5M34.5 32v1.5"/>
  match occupation {
    :baker => {
      <path d="M19 25v-8c-9-3-4-15 4-11 3-6 11-6 14 0 8-4 13 8 4 11v8z" fill="#fffdf6"/>
      <path d="M22 45l8 9 8-9q-8 3-16 0z" fill="#cf4a3c"/>
      <path d="M26 39q4 3 8 0" fill="none"/>
    }
    :vicar => {
      <path d="M19 23q0-12 11-12t11 12q11 1 11 3H8q0-2 11-3z" fill="#45404a"/>
      <path d="M26 47h8v6h-8z" fill="#fffdf6"/>
      <path d="M27 40h6"/>
    }
    else => {
      <path d="M3 27Q16 22 19 11q11-8 22 0 3 11 16 16-27-5-54 0z" fill="#2f5596"/>
      <circle cx="30" cy="16" r="3.5" fill="#f2c14a"/>
      <path d="M9 53q3-7 11-6l-1 5zM51 53q-3-7-11-6l1 5z" fill="#f2c14a"/>
      <path d="M21 41q5-6 9-3 4-3 9 3-5 2-9-1-4 3-9 1z" fill="#fffdf6" stroke-width="1"/>
    }
  }
}

view Dwelling(answer: Answer) {
  match answer {
    :cottage => {
      <path d="M40 20V7h7v18" fill="#b5654a"/>
      <path d="M8 32h44v26H8z" fill="#fff4dc"/>
      <path d="M2 35l11-20h34l11 20q-28-4-56 0z" fill="#dfb35a"/>
      <path d="M15 58V45q5.5-7 11 0v13z" fill="#4d8060"/>
      <path d="M34 40h11v10H34zM39.5 40v10" fill="#bfe0ea"/>
    }
    :wagon => {
      <path d="M10 48L7 18h46l-3 30z" fill="#cf4a3c"/>
      <path d="M3 19Q30 1 57 19z" fill="#4d8060"/>
      <path d="M23 25h14v12H23zM30 25v12" fill="#ffe9a8"/>
      <circle cx="17" cy="50" r="8" fill="#f2c14a"/>
      <circle cx="43" cy="50" r="8" fill="#f2c14a"/>
      <path d="M17 42v16M9 50h16M43 42v16M35 50h16" stroke-width="1"/>
    }
    else => {
      <path d="M30 28V3l12 4-12 5" fill="#cf4a3c"/>
      <path d="M18 28h24v30H18z" fill="#a9a8ad"/>
      <path d="M4 58V15h5v5h5v-5h5v43zM41 58V15h5v5h5v-5h5v43z" fill="#c6c4c6"/>
      <path d="M24 58V46q6-9 12 0v12z" fill="#6b4a33"/>
      <path d="M11.5 29v7M48.5 29v7"/>
    }
  }
}

view Feather(plumage: Answer) {
  <path
    d="M15 46C6 24 28 5 54 5c0 10-2 17-6 23l-8 2 4 4c-7 10-18 14-29 12z"
    fill={plumage_color(plumage)}
  />
  <path d="M7 56L40 19"/>
}

view Weather(temper: Answer) {
  match temper {
    :placid => {
      <path
        d="M30 3v7M30 50v7M3 30h7M50 30h7M11 11l5 5M44 44l5 5M49 11l-5 5M11 49l5-5"
        stroke="#d9951c"
      />
      <circle cx="30" cy="30" r="15" fill="#ffd75e"/>
      <path d="M24 33q6 6 12 0M25 26v1M35 26v1" fill="none"/>
    }
    :gloomy => {
      <path d="M15 37C1 37 1 20 14 19 17 3 38 3 42 17c18-2 20 20 4 20z" fill="#a8bbd0"/>
      <path d="M18 44l-3 9M31 44l-4 12M44 44l-3 9" stroke="#3f7cb8"/>
    }
    else => <path d="M27 3h21L36 22h14L17 58l8-26H12z" fill="#e8553d"/>
  }
}

view Hat(answer: Answer) {
  match answer {
    :bonnet => {
      <path d="M12 44q-8 4-8 12M13 44q-3 7 1 13" fill="none" stroke="#c2507a"/>
      <path d="M11 38C6 3 54 3 49 38z" fill="#f3a9c2"/>
      <path
        d="M8 33q22-7 44 0 9 8 0 11-5 5-11 1-5 5-11 0-6 5-11 0-6 4-11-1-9-3 0-11z"
        fill="#fde4ec"
      />
      <circle cx="41" cy="26" r="4" fill="#ffd75e"/>
    }
    :top_hat => {
      <path d="M17 44L14 5h32l-3 39z" fill="#45404a"/>
      <path d="M16.3 33h27.4L43 42H17z" fill="#cf4a3c"/>
      <path d="M5 41q25 4 50 0 0 9-25 9T5 41z" fill="#45404a"/>
    }
    else => {
      <path d="M11 48L5 16l14 13 11-19 11 19 14-13-6 32z" fill="#f2c14a"/>
      <circle cx="30" cy="37" r="4" fill="#cf4a3c"/>
    }
  }
}

view Water(answer: Answer) {
  match answer {
    :pond => {
      <path d="M2 47c0-11 18-13 30-12s26 3 26 12-16 11-29 11S2 56 2 47z" fill="#77b9dd"/>
      <path d="M12 48q4 3 8 0t8 0M34 51q4 3 8 0" fill="none" stroke="#fffdf6"/>
      <path d="M42 42V20M50 43l2-17" stroke="#3f7349"/>
      <path d="M42 22V12M52 28l1-8" stroke="#6b4a33" stroke-width="5"/>
    }
    :bathtub => {
      <path d="M15 50l-3 8M45 50l3 8M51 30V13q-5-8-11 1" fill="none"/>
      <path d="M10 30c-2-9 7-11 10-7 3-8 14-5 13 1 6-2 9 2 8 6z" fill="#cdeaf5"/>
      <path d="M6 33h48q0 19-15 19H21Q6 52 6 33zM3 29h54v5H3z" fill="#fffdf6"/>
    }
    else => {
      <path d="M12 27C12 1 48 1 48 27" fill="none"/>
      <path d="M11 27l6 31h26l6-31z" fill="#a9764b"/>
      <path d="M13.5 39q16.5 5 33 0M15.5 49q14.5 5 29 0" fill="none"/>
      <ellipse cx="30" cy="27" rx="19" ry="5.5" fill="#77b9dd"/>
    }
  }
}

view Food(answer: Answer) {
  match answer {
    :grass => <path
      d="M14 58Q13 40 3 30q13 3 18 15-1-20-7-32 13 9 16 28 2-22 13-34-4 19-3 37 6-13 17-16-10 13-11 30z"
      fill="#6fae55"
    />
    :apples => {
      <path d="M30 21C8 8 1 36 15 53q7 7 15 3 8 4 15-3C59 36 52 8 30 21z" fill="#d8433a"/>
      <path d="M30 21q0-9-4-14" fill="none"/>
      <path d="M31 14q3-12 15-9-3 11-15 9z" fill="#6fae55"/>
    }
    else => {
      <path d="M8 28h44v28H8zM8 46h44" fill="#e9bd7c"/>
      <path d="M7 24h46v11q-4 7-9 0-5 7-9 0-5 7-10 0-4 7-9 0-5 7-9 0z" fill="#c9a4e0"/>
      <circle cx="30" cy="18" r="5.5" fill="#d8433a"/>
      <path d="M2 57h56"/>
    }
  }
}

view Equipment(answer: Answer) {
  match answer {
    :eggs => {
      <path d="M29 44c-3-34 25-34 22 0z" fill="#cfe8e2"/>
      <path d="M9 44C5 3 37 3 33 44z" fill="#fffdf6"/>
      <path d="M3 40q27 7 54 0-2 18-27 18T3 40z" fill="#cf9f58"/>
      <path d="M14 49l12 3M33 52l13-4" stroke-width="1"/>
    }
    :sentry => {
      <path d="M30 4q10 7 22 6 2 35-22 48Q6 45 8 10q12 1 22-6z" fill="#2f5596"/>
      <path d="M12 37l18-16 18 16-5 9-13-12-13 12z" fill="#fffdf6"/>
    }
    else => {
      <path d="M36 44q8-12-4-13L13 32 26 5q6 15 15 19 10 7 1 20z" fill="#ee9a3a"/>
      <ellipse cx="18" cy="18" rx="8" ry="16" transform="rotate(28 18 18)" fill="#ffd08a"/>
      <path d="M13 44h36v14H13z" fill="#7d4f33"/>
      <path d="M49 51h7v-5" fill="none"/>
    }
  }
}
