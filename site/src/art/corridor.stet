// The real procedure as a corridor. The goose on the form walks along it, flies over the doors that
// she's waved past, and stops at the one that returns her.
import browser
import ../form { Form }
import ../procedure { Desk, Step, first_objection, route, stamp }
import ../wording
import ./likeness { Goose }
import ./props { ink }
import ./stamps { department_ink }

const pace = 320ms

// A short corridor has its doors further apart, so that every office is drawn at the same scale.
const width = 1000

pub view Corridor(desks: List<Desk>, form: Form) {
  // The position after the last desk is the way out.
  var goose_at = 0
  var frame_width = 0

  live steps = route(desks, form)
  live destination = first_objection(desks, form) else desks.size
  live spacing = (width - 40) / (desks.size + 1)

  task walk {
    run while @goose_at != @destination

    loop {
      await sleep(pace)
      @goose_at = if @goose_at < @destination { @goose_at + 1 } else { @destination }
    }
  }

  // This scrolls only the frame, since scroll_into_view would pull the page away from the form.
  task follow_goose {
    restart on @goose_at, @frame_width, form

    await next_draw()
    frame = document.element("figure#corridor-frame")
    door = door_x(@goose_at, @spacing) * frame.scroll_width / width
    frame.scroll_to(left: door - frame.client_width / 2)
  }

  fn watch_width(frame: HTMLElement) {
    ResizeObserver(_ => @frame_width = frame.client_width).observe(frame)
  }

  <figure id="corridor-frame" on.mount={watch_width(element)}>
    <svg
      class="corridor"
      viewBox="0 0 {width} 200"
      role="img"
      aria-label="The corridor, where this form is {wording.verdict(stamp(desks, form))}"
      text-anchor="middle"
    >
      <rect width={width} height="200" fill="#e6dab9"/>
      <rect y="128" width={width} height="32" fill="#c9b589"/>
      <path d="M-2 160h{width + 4}v42H-2z" fill="#f3e9cf" stroke={ink}/>
      for at, desk in desks key at {
        <g transform="translate({door_x(at, @spacing)} 0)">
          <Door
            title={desk.department.title}
            color={department_ink(desk.department)}
            step={@steps.get(at)}
          />
          if desk.duty is :waves_past(count) {
            <Flyover length={(count + 1) * @spacing} is_taken={@steps.get(at) is some(:waved)}/>
          }
        </g>
      }
      <g transform="translate({door_x(desks.size, @spacing)} 0)"><WayOut/></g>
      <Walker
        form={form}
        x={door_x(@goose_at, @spacing) - 66}
        is_flying={@steps.get(@goose_at) is some(:skipped)}
      />
    </svg>
  </figure>
}

fn door_x(at: Int, spacing: Int) -> Int { 36 + at * spacing + spacing / 2 }

view Door(title: Str, color: Literal, step: Step?) {
  <text class="nameplate" y="78" fill={color}>{title}</text>
  <g stroke={ink} stroke-width="1.5">
    <path d="M-21 86h42v74h-42z" fill={color}/>
    <path d="M-13 94h26v26h-26z" fill="#e8f0ec"/>
    <circle cx="13" cy="130" r="2.5" fill="#e9c46f"/>
  </g>
  if step is some(taken) {
    <text class="fate {taken.name}" y="191">{wording.step(taken)}</text>
  }
}

view WayOut() {
  <text class="nameplate" y="78" fill="#1f6b42">"Permits"</text>
  <path d="M-25 160v-50a25 24 0 0 1 50 0v50z" fill="#d5ecef" stroke={ink} stroke-width="1.5"/>
  <path d="M-24 159v-18q24-12 48-2v20z" fill="#aecb86"/>
  <circle cx="6" cy="108" r="8" fill="#ffd75e"/>
}

view Flyover(length: Int, is_taken: Bool) {
  <g class="flyover" class.taken={is_taken}>
    <path class="arc" d="M0 60C0 4 {length} 4 {length} 56"/>
    <path d="M{length} 64l-7-13h13z" fill="currentColor"/>
  </g>
}

view Walker(form: Form, x: Int, is_flying: Bool) {
  <g class="walker" style.translate="{x}px {if is_flying { 4 } else { 106 }}px">
    <g transform="scale(.55)" stroke={ink} stroke-width="2.4" stroke-linejoin="round">
      <Goose form={form}/>
    </g>
  </g>
}
