// The only part of the office that the public ever sees.
import ../form { Form }
import ./likeness { Goose }
import ./props { ink }

pub view Hatch() {
  <svg
    viewBox="0 0 440 150"
    role="img"
    aria-label="A goose waits at a hatch, and the clerk is asleep"
  >
    <rect width="440" height="150" fill="#e6dab9"/>
    <g stroke={ink} stroke-width="1.5" stroke-linejoin="round" stroke-linecap="round">
      <path d="M-2 112h444v40H-2z" fill="#9a6b45"/>
      <path d="M186 124h64v30h-64zM262 124h64v30h-64zM338 124h64v30h-64z" fill="#8a5d3a"/>
      <path d="M204 108V62q0-34 58-34t58 34v46z" fill="#35594d"/>
      <Clerk/>
      <path d="M186 106h190v8H186z" fill="#6b4a33"/>
      <path d="M222 6h80v16h-80z" fill="#e9c46f"/>
      <path d="M193 105q0-11 9-11t9 11zM202 94v-4" fill="#e9c46f"/>
      for sheet in 0..9 {
        <rect x={328 + sheet * 5 % 7} y={100 - sheet * 6} width="38" height="6" fill="#fffdf6"/>
      }
      <circle cx="404" cy="36" r="19" fill="#fffdf6"/>
      <path d="M402 22l2 14 5 8" fill="none"/>
      <g transform="translate(46 24)"><Goose form={Form().amended([:furious, :top_hat])}/></g>
    </g>
    <text x="262" y="18" font-size="10" font-weight="700" text-anchor="middle" fill={ink}>
      "NO ENQUIRIES"
    </text>
    <text x="286" y="56" font-size="13" font-style="italic" fill="#fffdf6">"z z"</text>
  </svg>
}

view Clerk() {
  <path d="M230 107q2-22 32-22t32 22z" fill="#8b8a94"/>
  <path d="M253 86l9 19 9-19z" fill="#fffdf6"/>
  <path d="M254 88l16 8v-8l-16 8z" fill="#cf4a3c"/>
  <path d="M246 56q-9 6-3 16h38q6-10-3-16z" fill="#d9d6d2"/>
  <ellipse cx="262" cy="65" rx="17" ry="21" fill="#f3c9a2"/>
  <circle cx="255" cy="64" r="5.5" fill="#fffdf6"/>
  <circle cx="269" cy="64" r="5.5" fill="#fffdf6"/>
  <path d="M252 64q3 3 6 0M266 64q3 3 6 0M257 79q5-3 10 0" fill="none"/>
}
