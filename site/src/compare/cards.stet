import ../rules/card_notes
import ../rules/estimate { Estimate }
import ../rules/money { dollars }
import ../rules/ranking { Standing, standing }
import ../rules/shares { Share }
import ../rules/verdict
import ../rules/way { Way }

// A card for each home, with its total and what that's made of. All the bars have one scale.
pub view Cards(estimates: [Estimate]) {
  live highest = max(1, estimates.map(estimate => estimate.total()).max() else 0)

  <div class="per-home">
    for estimate in estimates key estimate.home.id {
      <Card estimate={estimate} rank={standing(estimate, estimates)} highest={@highest}/>
    }
  </div>
}

view Card(estimate: Estimate, rank: Standing, highest: Int) {
  <article class="panel home-card" class.best={rank is :cheapest | :leading}>
    <div class="title"><h3>{estimate.home.name}</h3><Badge rank={rank}/></div>
    <p class="total">
      if not estimate.is_complete() { <small>"at least "</small> }
      {dollars(estimate.total())}
    </p>
    <Bar way={estimate.chosen} highest={highest}/>
    <Shares way={estimate.chosen}/>
    <div class="notes">
      <p class="method">{card_notes.method(estimate)}</p>
      for text in card_notes.unused_texts(estimate.chosen) { <p>{text}</p> }
      if card_notes.gaps_text(estimate.chosen) is some(text) { <p class="gaps">{text}</p> }
      if card_notes.ceiling_text(estimate) is some(text) { <p>{text}</p> }
    </div>
  </article>
}

pub view Badge(rank: Standing) {
  <span
    class="badge"
    class.success={rank is :cheapest | :leading}
    class.warning={rank == :incomplete}
  >
    {verdict.badge(rank)}
  </span>
}

// The longest bar leaves room for the hatching that stands for missing prices.
const longest_percent = 85.0

view Bar(way: Way, highest: Int) {
  <div class="bar" aria-hidden="true">
    for share in Share.all if shares.amount(way, share) > 0 {
      percent = longest_percent * F64(shares.amount(way, share)) / F64(highest)
      <span class="share-{share.name}" style.width="{percent}%"></span>
    }
    if not way.is_complete() { <span class="unknown"></span> }
  </div>
}

view Shares(way: Way) {
  <dl>
    for share in Share.all {
      amount = shares.amount(way, share)
      has_gap = shares.has_gap(way, share)
      if amount == 0 and not has_gap { continue }
      <div>
        <dt><span class="swatch share-{share.name}"></span>{share.label}</dt>
        <dd>
          if not has_gap {
            {dollars(amount)}
          } else if amount == 0 {
            "?"
          } else {
            "{dollars(amount)} + ?"
          }
        </dd>
      </div>
    }
  </dl>
}
