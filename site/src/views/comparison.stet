// Every pairing side by side, with the best cross set against the best selfing.
import fields
import extra/data_table { Query, column }
import ../answer
import ../rules/plans { Choice, Plan }
import ../rules/records { Parents }
import ../words

// The numbers here are only for sorting. Each cell's words come from the plan, which is exact.
data Row { id: Text, rank: Size, pairing: Text, seasons: Int, odds: F64, count: Int?, chance: F64 }
Row is fields.Fields

const columns = [
  column("rank", "#", numeric: true, searchable: false),
  column("pairing", "Pairing"),
  column("seasons", "Seasons", numeric: true, searchable: false),
  column("odds", "Odds for each", numeric: true, searchable: false),
  column("count", "Seedlings", numeric: true, searchable: false),
  column("chance", "Chance", numeric: true, searchable: false),
]

pub view Comparison() {
  var query = Query { page_size: 10 }
  live plans = answer.advice.plans
  live rows = List.filled_by(@plans.size, position => row_for(position, @plans[position]))
  live table = data_table.table(
    @rows,
    row => row.id,
    columns,
    @query,
    default_sort: "rank",
    on.query: @query = value,
  )

  <section class="panel comparison" aria-label="Cross or self?">
    <header>
      <h2>"Cross or self?"</h2>
      <data_table.Search table={@table} label="Find a plant"/>
    </header>
    if answer.goal.must_breed_true {
      <p class="counted">
        "These odds and counts are for seedlings that breed true."
        if answer.advice.next is :looks_first(some(pick)) {
          " The advice, {pairing_text(pick.plan.choice)}, is for looks alone."
        }
      </p>
    }
    if first_step() is some(step) {
      <p class="scope">
        "This table compares pairings for your whole target: {answer.goal.target.text()}. "
        "The advised first step is {step_text(step)}."
      </p>
    }
    if answer.advice.next is :second_season(_) {
      <p class="scope">
        "These pairings would start afresh. The advice is to finish the plan that you've begun."
      </p>
    }
    <div class="rivals">
      <Rival title="Best cross" plan={@plans.first_where(plan => not plan.choice.is_selfing())}/>
      <Rival title="Best selfing" plan={@plans.first_where(plan => plan.choice.is_selfing())}/>
    </div>
    <data_table.Table table={@table} label="Pairings" cards={false}>
      view cell(row, field) {
        plan = @plans.get(row.rank - 1) else return
        if field == "pairing" {
          <button
            class="link row-link"
            aria-current={is_shown(plan.choice)}
            on.click={look_at(plan.choice)}
          >
            {row.pairing}
          </button>
        } else {
          {cell_text(row, plan, field)}
        }
      }
    </data_table.Table>
    <data_table.Footer table={@table}/>
    <p class="note">
      "Where no count within your room reaches {answer.goal.confidence}%, the chance is for a full bed of {answer.goal.room.with_commas()}. Pick a pairing to look at it above."
    </p>
  </section>
}

fn first_step() -> Plan? {
  pick = try answer.advice.pick()
  if pick.kind is :stepping_stone(_) { pick.plan } else { none }
}

fn step_text(step: Plan) -> Text {
  seedlings = seedlings_text(step) else panic("a first step reaches her confidence")
  "{pairing_text(step.choice)}, for {step.choice.target.text()}, with {seedlings} and a {step.chance.percent_text()} chance, {when_text(step)}"
}

// Such as "23 seedlings", or "1 and then 63 seedlings".
fn seedlings_text(plan: Plan) -> Text? {
  counts = try plan.counts()
  last = words.seedlings_text(counts[counts.size - 1])
  if counts is [first, _] { "{first.with_commas()} and then {last}" } else { last }
}

fn when_text(plan: Plan) -> Str {
  if plan.choice.route() == :direct { "next season" } else { "in two seasons" }
}

fn row_for(position: Size, plan: Plan) -> Row {
  Row {
    id: "{plan.choice.mother} {plan.choice.father}",
    rank: position + 1,
    pairing: pairing_text(plan.choice),
    seasons: plan.choice.route().seasons,
    odds: plan.per_seedling.to_float(),
    count: plan.counts()?.sum(),
    chance: plan.chance.to_float(),
  }
}

fn pairing_text(choice: Choice) -> Text {
  words.parents_text(answer.records, Parents { mother: choice.mother, father: choice.father })
}

fn cell_text(row: Row, plan: Plan, field: Str) -> Text {
  match field {
    "rank" => "{row.rank}"
    "seasons" => if plan.chance.is_impossible() { "–" } else { "{row.seasons}" }
    "odds" => words.brief(plan.per_seedling)
    "count" => plan.counts()?.map(count => count.with_commas()).join(", then ") else "–"
    else => plan.chance.percent_text()
  }
}

fn is_shown(choice: Choice) -> Bool { answer.outlook?.choice == choice }

action look_at(choice: Choice) {
  restart if running

  answer.compare(choice)

  // Where there's no advice, the panel only comes with the answer.
  await until answer.outlook is not none or not answer.is_stale
  Window.focus("advice")
}

view Rival(title: Str, plan: Plan?) {
  <p class="rival">
    <small>{title}</small>
    if plan is some(best) and not best.chance.is_impossible() {
      <b>{pairing_text(best.choice)}</b>
      <span>{summary(best)}</span>
    } else if first_step() is not none {
      <b>"None can give the whole target"</b>
    } else {
      <b>"None can give the target"</b>
    }
  </p>
}

fn summary(plan: Plan) -> Text {
  when = when_text(plan)
  seedlings =
    seedlings_text(plan) else return "only {plan.chance.percent_text()} with a full bed, {when}"
  "{seedlings}, {when}"
}
