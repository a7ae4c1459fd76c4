// The passengers and the heater, drawn as they're reflected in the glass.
import ../rules/geometry { pane_height }
import ../rules/journey { Hat, Influence }

// A profile that faces left, with its mouth at the origin.
const face = "M30 76L32 44C20 42 4 42 2 28C1 20 5 16 2 11C-3 8-2 4 6 1C-3-2-3-6 0-9V-16C-8-17-16-19-14-25L1-54C-2-62-1-72 3-82C14-112 60-120 88-102C118-82 116-30 92-2C86 10 88 36 96 54"
const ear = "M62-44c12-10 18 8 8 22c-3 4-8 4-9 0"
const coat = "M-8 160C-4 128 8 104 22 92V78L100 52L108 66C128 86 142 120 146 160M22 92L108 66"
const open_eye = "M11-48q8-7 16-1q-8 5-16 1M16-51v4M8-60q10-6 22-1"
const shut_eye = "M11-50q8 7 17 0M8-61q10-4 22 0"

table outline_of(hat: Hat) -> Str {
  :bare        => "M6-88C20-70 50-90 56-56M60-60C80-66 84-30 94-6"
  :nurses_cap  => "M14-96L16-132L76-142L86-102Q50-114 14-96M42-122h14M49-129v14M108-64a17 17 0 1 1-4 32"
  :bowler      => "M-16-86Q50-74 126-82Q118-90 108-90C112-160 4-164 6-92Q-8-94-16-86M6-98Q56-92 108-96"
  :top_hat     => "M-18-88Q50-74 126-84L102-92L110-178L6-182L10-94ZM10-108L103-106"
  :peaked_cap  => "M-24-74L4-88L-6-126Q60-136 118-102L106-76L4-80ZM4-92L108-86M8-114h10v10h-10z"
  :helmet      => "M-16-72L2-88C0-190 106-190 110-80L120-60ZM48-163v-10h14v10M18-128l8 10l-8 10l-7-10z"
  :mortarboard => "M8-88L12-116H100L106-80ZM-22-118L54-136L132-116L56-106ZM124-117v38"
}

pub view Reflection(influence: Influence, minute: Int) {
  (x, y) = (influence.center.x, influence.center.y)

  <g class="reflection effect-{influence.effect.name}" class.present={influence.is_on(minute)}>
    match influence.effect {
      :breath => <g transform="translate({x + influence.radius * 2 / 3} {y + 10})">
        <Bust hat={influence.hat} eye={open_eye}/>
        <path class="puff" d="M-16-4q-30-6-52-26M-18 2h-66M-16 8q-30 6-52 26"/>
      </g>
      :forehead => <g transform="translate({x} {y}) scale({F64(influence.radius) / 125.0})">
        <g transform="rotate(-24) translate(-20 70)"><Bust hat={influence.hat} eye={shut_eye}/></g>
        <path class="puff" d="M-30 50h8l-8 9h8M-52 24h12l-12 13h12M-78-12h17l-17 18h17"/>
      </g>
      :heater => <g class="shimmer">
        for left in x - 90..=x + 90 by 36 {
          <path d="M{left} {min(y + 54, pane_height - 30)}q-12-18 0-36t0-36t0-36"/>
        }
      </g>
    }
  </g>
}

view Bust(hat: Hat, eye: Str) {
  <path class="face" d={face}/>
  <path d="{ear}{coat}{eye}"/>
  <path class.hat={hat != :bare} d={outline_of(hat)}/>
}
