// Rubber stamps. Each department has its own ink, so that its stamps can be picked out at a glance.
import ../procedure { Department, Stamp }

pub table department_ink(department: Department) -> Literal {
  :trades     => "#b02e26"
  :housing    => "#85501c"
  :feathers   => "#46566b"
  :conduct    => "#b14a00"
  :hats       => "#7338a0"
  :waterworks => "#1c5fab"
  :rations    => "#ad2a6f"
  :motives    => "#0c6873"
  :favours    => "#5e1230"
  :loopholes  => "#5c5f12"
  :precedents => "#141a66"
}

claim every one: Department {
  every other: Department { one == other or department_ink(one) != department_ink(other) }
}

fn stamp_ink(stamp: Stamp) -> Literal {
  if stamp is :returned(department) { department_ink(department) } else { "#1f6b42" }
}

pub view SmallStamp(stamp: Stamp) {
  <span class="small-stamp" class.approved={stamp is :approved} style.color={stamp_ink(stamp)}>
    {stamp.title()}
  </span>
}

pub view LargeStamp(stamp: Stamp) {
  (above, below) = if stamp is :approved {
    ("RELUCTANTLY", "FOR ONE (1) GOOSE")
  } else {
    ("RETURNED BY", "NO REASON GIVEN")
  }

  <svg class="large-stamp" viewBox="0 0 240 110" aria-hidden="true" style.color={stamp_ink(stamp)}>
    <filter id="worn-rubber">
      <feTurbulence type="fractalNoise" baseFrequency="0.55" numOctaves="2"/>
      <feColorMatrix values="0 0 0 0 0  0 0 0 0 0  0 0 0 0 0  0 0 0 -7 5.2"/>
      <feComposite in="SourceGraphic" operator="in"/>
    </filter>
    <rect x="4" y="4" width="232" height="102" rx="10" fill="#fffdf6" opacity="0.86"/>
    <g filter="url(#worn-rubber)" fill="currentColor" text-anchor="middle">
      <rect
        x="4"
        y="4"
        width="232"
        height="102"
        rx="10"
        fill="none"
        stroke="currentColor"
        stroke-width="6"
      />
      <path d="M16 34h208M16 77h208" stroke="currentColor" stroke-width="2"/>
      <text x="120" y="27" font-size="14" letter-spacing="3">{above}</text>
      <text x="120" y="66" font-size="27">{stamp.title().upper_ascii()}</text>
      <text x="120" y="95" font-size="14" letter-spacing="3">{below}</text>
    </g>
  </svg>
}
