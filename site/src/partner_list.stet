// A load's partners, with the one that saves most first.
import calls
import widgets/dialog
import ../../share/quote { QuotedLoad }
import ../../share/ranking { partners_at_a_time }
import ../../src/partners { Partner, Ranking }
import ./bill { QuoteWorkings }
import ./figures { dollars }
import ./load_parts { DaysLabel, SellerLabel, SizeLabel, TransitLabel }

pub view PartnerList(load_id: Text, ranking: Ranking, edit depth: Int) {
  live unlisted = ranking.count - ranking.partners.size

  // An offer is listed wherever it ranks, so only these are sure to be no better than those shown.
  live below_all = ranking.count - (ranking.partners.last()?.rank else 0)

  // Partners that are listed already, because someone has accepted, don't count as more.
  fn show_more() {
    var end = @depth + partners_at_a_time
    for partner in ranking.partners {
      if @depth < partner.rank <= end { end += 1 }
    }

    @depth = end
  }

  if ranking.count == 0 {
    <p class="empty">
      "No load on this route fits yours yet. Partners appear here as they're posted, and a wider range of days finds more."
    </p>
  } else {
    <h2>
      if ranking.partners.any(it => it.accepted_by is :both) {
        "Your partner"
      } else {
        "{ranking.count.with_noun("partner", "partners")}, best saving first"
      }
    </h2>
    <ol class="cards">
      for i, partner in ranking.partners {
        left_out = partner.rank - 1 - if i == 0 { 0 } else { ranking.partners[i - 1].rank }
        if left_out > 0 {
          <li class="left-out muted">
            "{left_out.with_noun("partner is", "partners are")} left out here."
          </li>
        }
        <PartnerCard load_id={load_id} partner={partner}/>
      }
    </ol>
    if @unlisted > 0 {
      <div class="decision more">
        if @below_all > 0 {
          which = if @below_all == @unlisted { "other" } else { "last" }
          <p class="muted">"The {which} {@below_all} would save you no more than these."</p>
        }
        <button on.click={show_more()}>"Show {min(@unlisted, partners_at_a_time)} more"</button>
      </div>
    }
  }
}

view PartnerCard(load_id: Text, partner: Partner) {
  live quote = partner.quote
  live theirs = @quote.load(@quote.side_of(partner.id) else panic("a partner is in its own quote"))

  <li class="card stack partner" class.has-offer={partner.accepted_by is :them}>
    <div class="partner-top">
      <span class="rank">"{partner.rank}"</span>
      <div class="about">
        <h3>{@theirs.goods}</h3>
        <p class="meta">
          <SellerLabel name={@theirs.seller}/>
          <SizeLabel cargo={@theirs.cargo}/>
          <DaysLabel days={@quote.days}/>
          <TransitLabel days={@quote.transit_days}/>
        </p>
      </div>
      <div class="amounts">
        <strong class="price success">"Save {dollars(partner.share.saving())}"</strong>
        <small class="muted">
          "You pay {dollars(partner.share.pays)}, not {dollars(partner.share.alone)}"
        </small>
      </div>
    </div>
    <details open={partner.rank == 1}>
      <summary>"How it adds up"</summary>
      <QuoteWorkings quote={@quote}/>
    </details>
    <Decision load_id={load_id} partner={partner} theirs={@theirs}/>
  </li>
}

// Who has accepted so far, and what this seller can do about it.
view Decision(load_id: Text, partner: Partner, theirs: QuotedLoad) {
  live decision = calls.deciding_on(partner.quote)
  live accepted_by = partner.accepted_by

  fn back_out() {
    detail = "This cancels both acceptances, and {theirs.seller} will be told."
    if await dialog.confirm(
      "Back out of this pair?",
      detail: detail,
      accept: "Yes, back out",
      is_destructive: true,
    ) {
      await Server.partners.decline(load_id, @decision.seen)
    }
  }

  <div class="decision">
    match @accepted_by {
      :nobody => <p class="muted">"Nothing ships until you both accept and the agent confirms."</p>
      :you => <p class="status primary">"You've accepted. Waiting for {theirs.seller}."</p>
      :them => <p class="status warning">"{theirs.seller} has accepted, and is waiting for you."</p>
      :both => <p class="status success">"You've both accepted. The agent confirms next."</p>
    }
    if @accepted_by is :you | :them {
      verb = if @accepted_by is :you { "Take back" } else { "Decline" }
      <button
        class="ghost"
        aria-label="{verb} {theirs.goods}"
        on.click={await Server.partners.decline(load_id, @decision.seen)}
      >
        {verb}
      </button>
    }
    if @accepted_by is :nobody | :them {
      <small class="muted">"The price depends on weighing."</small>
      <button
        class.primary={@accepted_by is :them or partner.rank == 1}
        aria-label="Accept {theirs.goods}"
        on.click={await Server.partners.accept(load_id, @decision.seen)}
      >
        "Accept"
      </button>
    }
    if @accepted_by is :both {
      <button class="ghost" on.click={await back_out()}>"Back out"</button>
    }
  </div>
}
