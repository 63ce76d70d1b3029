// A closer look at the plan that's shown: what its seedlings will be, and what more of them buy.
import widgets/tabs
import ../answer
import ../rules/chance { Chance }
import ../rules/odds { Odds }
import ../rules/outlook { Outlook }
import ../rules/traits { Looks }
import ./curve { Curve }
import ./millet { Millet }
import ./seedbed { Seedbed }

// A fraction with a longer denominator is only shown on request.
const most_bits = 20

table Tab | title: Str {
  odds    | "Offspring odds"
  curve   | "Why this many"
  seedbed | "Try a sowing"
}

pub view Details(outlook: Outlook) {
  var tab = Tab.odds

  <section class="panel" aria-label="Details">
    <tabs.Tabs
      id="details"
      aria-label="Details"
      items={Tab.all}
      selected={@tab}
      on.select={@tab = value}
    >
      view label(each) { {each.title} }
    </tabs.Tabs>
    <tabs.Panel id="details">
      match @tab {
        :odds => <OffspringOdds outlook={outlook}/>
        :curve => <Curve outlook={outlook}/>
        :seedbed => <Seedbed key={answer.number} outlook={outlook}/>
      }
    </tabs.Panel>
  </section>
}

view OffspringOdds(outlook: Outlook) {
  odds = outlook.odds
  is_short = odds.whole.bit_length() <= most_bits

  <div class="stack">
    <ul class="outcomes">
      for outcome in odds.outcomes key Looks(outcome.looks).text() {
        looks = Looks(outcome.looks)
        chance = odds.chance_of(outcome)
        <li class.on-target={looks.includes(outlook.choice.target)}>
          <Millet looks={looks}/>
          if is_short {
            <b class.long={odds.whole.bit_length() > 10}>{chance.fraction_text()}</b>
          }
          <span class="percent" class.alone={not is_short}>{chance.percent_text()}</span>
          <small>{outcome.looks.map(look => look.name).join(" ")}</small>
        </li>
      }
    </ul>
    <p class="note">
      if outlook.choice.route() == :then_self {
        "These are the odds for one seedling in the second season. "
      } else {
        "These are the odds for any one seedling. "
      }
      if is_short and odds.outcomes.size > 1 { <span class="sum">{sum_text(odds)}</span> }
    </p>
    if not is_short {
      <OnRequest title="The exact fractions, which sum to one">
        for position, outcome in odds.outcomes key position {
          <dt>{Looks(outcome.looks).text()}</dt>
          <dd>{odds.chance_of(outcome).fraction_text()}</dd>
        }
      </OnRequest>
    }
    if outlook.true_share is some(share) { <TrueShare share={share}/> }
  </div>
}

// It can be long where the odds are short, since a doubt about a carrier needn't show in the looks.
view TrueShare(share: Chance) {
  is_short = share.whole.bit_length() <= most_bits

  <p class="true-share">
    "These odds go by looks. Of all the seedlings, the fraction that breeds true is "
    if is_short {
      <b>{share.fraction_text()}</b> " ({share.percent_text()})."
    } else {
      <b>{share.percent_text()}</b> "."
    }
  </p>
  if not is_short {
    <OnRequest title="The exact fraction that breeds true">
      <dt>"breeds true"</dt><dd>{share.fraction_text()}</dd>
    </OnRequest>
  }
}

fn sum_text(odds: Odds) -> Text {
  "({odds.outcomes.map(outcome => outcome.part.decimal()).join(" + ")}) / {odds.whole} = 1"
}

// After large families, an exact fraction can run to hundreds of digits. Writing that out is slow,
// so the children aren't drawn until they're asked for.
view OnRequest(title: Str, children: view()) {
  var is_asked_for = false

  <details>
    <summary on.click={@is_asked_for = true}>{title}</summary>
    <dl class="exact">
      if @is_asked_for { children() }
    </dl>
  </details>
}
