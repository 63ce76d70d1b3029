// The plants' family tree, with the pairing that's shown picked out.
import ../answer
import ../rules/pedigree { Spot, lay_out }
import ./millet { MilletShape }

const column_width = 124
const row_height = 142
const name_baseline = 94
const most_letters = 16

pub view FamilyTree() {
  live spots = lay_out(answer.listed)

  rows = (@spots.map(spot => spot.row).max() else 0) + 1

  if rows == 1 { return }

  columns = @spots.map(spot => @spots.count(it => it.row == spot.row)).max() else 1
  (width, height) = (columns * column_width, (rows - 1) * row_height + name_baseline + 10)

  <section class="panel family-tree" aria-label="Family tree">
    <h2>"Family tree"</h2>
    <div class="scroller" tabindex="0">
      <svg
        class="tree"
        width={width}
        height={height}
        viewBox="{-width / 2} 0 {width} {height}"
        role="img"
        aria-label="The parents that each plant's card names"
      >
        for spot in @spots { <LinesTo child={spot} spots={@spots}/> }
        for spot in @spots { <Member spot={spot}/> }
      </svg>
    </div>
  </section>
}

fn x_of(spot: Spot) -> F64 { spot.across * F64(column_width) }

view LinesTo(child: Spot, spots: List<Spot>) {
  plant = answer.listed.plant(child.id) else return
  parents = answer.listed.parents_of(plant) else return
  (x, y) = (x_of(child), child.row * row_height)

  for parent in spots if parents.has(parent.id) {
    (from_x, from_y) = (x_of(parent), parent.row * row_height + name_baseline + 8)
    <path
      class="descent"
      class.long={child.row > parent.row + 1}
      d="M{from_x} {from_y}V{y - 40}C{from_x} {y - 12} {x} {y - 28} {x} {y}"
    />
  }
}

view Member(spot: Spot) {
  plant = answer.listed.plant(spot.id) else return
  is_paired =
    answer.outlook is some(it) and (it.choice.mother == spot.id or it.choice.father == spot.id)

  <g
    class="member"
    class.paired={is_paired}
    class.resting={not plant.is_available}
    transform="translate({x_of(spot)} {spot.row * row_height})"
  >
    <rect x="-58" y="1" width="116" height="101" rx="10"/>
    <g class="picture" transform="translate(-18 5) scale(0.56)">
      <MilletShape looks={answer.findings.looks_of(plant, answer.listed)}/>
    </g>
    <text y={name_baseline} text-anchor="middle">{shortened(plant.name)}</text>
  </g>
}

fn shortened(name: Str) -> Text {
  if name.char_count() <= most_letters { return name }
  var start = ""
  for letter in name.chars {
    if start.char_count() < most_letters - 1 { start.push_char(letter) }
  }

  "{start}…"
}
