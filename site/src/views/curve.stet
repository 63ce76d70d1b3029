// A chart of the chance of finding the target, against the number of seedlings raised.
import ../answer
import ../rules/outlook { Outlook }

// The plot's edges, in the drawing's units.
const left = 44.0
const right = 544.0
const top = 20.0
const bottom = 220.0

fn x_of(count: Int, most: Int) -> F64 { left + (right - left) * F64(count) / F64(most) }

fn y_of(chance: F64) -> F64 { bottom - (bottom - top) * chance }

pub view Curve(outlook: Outlook) {
  most = outlook.curve.size - 1
  (x, y) = (x_of(outlook.count, most), y_of(outlook.chance.to_float()))
  wanted = y_of(F64(answer.goal.confidence) / 100.0)
  label = "{outlook.count.with_commas()} → {outlook.chance.percent_text()}"

  <div class="stack">
    <svg
      class="curve"
      viewBox="0 0 560 262"
      role="img"
      aria-label="The chance by number of seedlings: {label}"
    >
      <Axes most={most}/>
      <polygon class="area" points="{points(outlook.curve)} {right},{bottom}"/>
      <polyline points={points(outlook.curve)}/>
      <line class="wanted" x1={left} x2={right} y1={wanted} y2={wanted}/>
      <text class="wanted" x={left + 6.0} y={wanted - 5.0}>
        "You want {answer.goal.confidence}%"
      </text>
      <line class="drop" x1={x} x2={x} y1={y} y2={bottom}/>
      <circle cx={x} cy={y} r="5"/>
      <text class="mark" x={x + 9.0} y={if y > bottom - 30.0 { y - 12.0 } else { y + 20.0 }}>
        {label}
      </text>
    </svg>
    <p class="note">
      if outlook.choice.must_breed_true {
        "The line is the chance of at least one seedling that breeds true. "
      } else {
        "The line is the chance of at least one seedling on target. "
      }
      if outlook.ceiling.is_certain() {
        "Each seedling is a fresh try, so each one adds less than the last."
      } else {
        "It levels off at {outlook.ceiling.percent_text()}, because if a parent lacks a gene then every seedling misses together."
      }
    </p>
  </div>
}

// A long curve is drawn through every few counts, which looks the same.
fn points(chances: [F64]) -> Text {
  most = chances.size - 1
  var pairs = List<Text>()
  for count, chance in chances {
    if count < 50 or count % most.ceil_div(200) == 0 or count == most {
      pairs.push("{x_of(count, most).to_fixed(1)},{y_of(chance).to_fixed(1)}")
    }
  }

  pairs.join(" ")
}

view Axes(most: Int) {
  step = [1, 2, 5, 10, 20, 50, 100, 200, 500].first_where(it => most <= it * 10) else 1000

  for quarter in 0..=4 {
    y = y_of(F64(quarter) / 4.0)
    <line class="grid" x1={left} x2={right} y1={y} y2={y}/>
    <text x={left - 6.0} y={y + 4.0} text-anchor="end">"{quarter * 25}%"</text>
  }
  for tick in 0..=most / step {
    <text class="tick" x={x_of(tick * step, most)} y={bottom + 17.0} text-anchor="middle">
      {(tick * step).with_commas()}
    </text>
  }
  <text x={(left + right) / 2.0} y={bottom + 37.0} text-anchor="middle">"Seedlings raised"</text>
}
