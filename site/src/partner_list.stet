// A load's partners, with the one that saves most first.
import icons { Icon }
import ../../src/partners { Partner, Ranking }
import ./bill { Workings }
import ./figures { dollars }
import ./load_parts { DaysLabel, SizeLabel }

pub view PartnerList(ranking: Ranking) {
  if ranking.count == 0 {
    <p class="empty">
      "No load on this route fits yours yet. Partners appear here as they're posted, and a wider range of days finds more."
    </p>
  } else {
    <h2>"{ranking.count.with_noun("partner", "partners")}, best saving first"</h2>
    <ol class="cards">
      for partner in ranking.partners { <PartnerCard partner={partner}/> }
    </ol>
    if ranking.partners.size < ranking.count {
      <p class="muted">
        "The other {ranking.count - ranking.partners.size} would save you no more than these."
      </p>
    }
  }
}

view PartnerCard(partner: Partner) {
  live quote = partner.quote
  live theirs = if @quote.heavy.id == partner.id { @quote.heavy } else { @quote.bulky }

  <li class="card stack partner">
    <div class="partner-top">
      <span class="rank">"{partner.rank}"</span>
      <div class="about">
        <h3>{@theirs.goods}</h3>
        <p class="meta">
          <span class="with-icon"><Icon name={icons.store}/>{@theirs.seller}</span>
          <SizeLabel cargo={@theirs.cargo}/>
          <DaysLabel days={@quote.days}/>
        </p>
      </div>
      <div class="amounts">
        <strong class="price success">"Save {dollars(partner.share.saving())}"</strong>
        <small class="muted">
          "You pay {dollars(partner.share.pays)}, not {dollars(partner.share.alone)}"
        </small>
      </div>
    </div>
    <details open={partner.rank == 1}>
      <summary>"How it adds up"</summary>
      <Workings quote={@quote}/>
    </details>
  </li>
}
