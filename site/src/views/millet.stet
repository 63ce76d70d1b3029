// A drawing of a millet plant with given looks. Birds perch on the heads that have no bristles.
import ../rules/traits { Looks }

// The plant alone. It's decoration, since its looks are always given in words beside it.
pub view Millet(looks: Looks) {
  <svg class="millet" viewBox="0 0 64 132" aria-hidden="true"><MilletShape looks={looks}/></svg>
}

// The plant's shapes, in a box 64 wide and 132 high, for use inside another drawing.
pub view MilletShape(looks: Looks) {
  top = match looks.of(:height) {
    some(:tall) => 14
    some(_) => 58
    none => 36
  }

  neck = top + 36

  <g
    class="plant"
    data-looks={looks.all.map(look => look.name).join(" ")}
    class.ripe={looks.has(:early)}
  >
    <ellipse class="soil" cx="32" cy="128" rx="19" ry="3"/>
    <path class="stem" class.unsure={looks.of(:height) is none} d="M32 128V{neck}"/>
    for number in 0..(128 - neck) / 15 {
      <g transform="translate(32 {124 - number * 14}) scale({1 - number % 2 * 2} 1)">
        <path class="leaf" d="M0 0C4-13 15-20 27-11C16-14 8-9 0 3Z"/>
      </g>
    }
    <g transform="translate(32 {top})"><Head looks={looks}/></g>
    if looks.has(:early) { <g transform="translate(9 {top + 4})"><Sun/></g> }
  </g>
}

view Head(looks: Looks) {
  if looks.has(:bristled) {
    for row in 0..9 {
      <path class="bristle" d="M-12 {row * 4 - 3}l9 7M12 {row * 4 - 3}l-9 7"/>
    }
    <path class="bristle" d="M0-9v10M-6-7l4 9M6-7l-4 9"/>
  }
  <rect
    class="head"
    class.golden={looks.has(:golden)}
    class.gray={looks.has(:gray)}
    x="-5"
    width="10"
    height="38"
    rx="5"
  />
  <path class="grains" d="M-2 5v30M2 7v27"/>
  if looks.has(:smooth) {
    <path
      class="bird"
      d="M-3-9l-4 1.5 4 1C-3-2 0 0 4 0c3 0 5-2 6-4l6-5-7 2C7-8 5-8 4-9c-1-4-6-4-7 0Z"
    />
  }
}

// An early plant already has its sun, and its leaves are turning.
view Sun() {
  <circle class="sun" r="3"/>
  <path
    class="rays"
    d="M0-7v2M0 5v2M-7 0h2M5 0h2M-5-5l1.4 1.4M3.6 3.6L5 5M-5 5l1.4-1.4M3.6-3.6L5-5"
  />
}
