// One of a seller's loads, and its partners.
import calls
import icons { Icon }
import widgets/dialog
import ../../share/ranking { partners_at_a_time }
import ../../src/loads { OwnLoad }
import ../../src/partners { Ranking }
import ./lanes { LaneLabel }
import ./layout { Shell }
import ./load_parts { DaysLabel, MeasuredLabel, ProgressStatus, SizeLabel, SoloQuote }
import ./partner_list { PartnerList }

view LoadScreen(id: Text, edit depth: Int = partners_at_a_time) at "/loads/{id}" in Shell {
  live load = await Server.loads.one(id)
  live ranking = await Server.partners.ranking(id, @depth)

  <title>{@load.details.goods}</title>
  <main class="flow">
    <LoadHeader load={@load}/>
    <div class="with-aside">
      <div class="stack"><Outlook load={@load} ranking={@ranking} depth={edit @depth}/></div>
      <aside class="stack">
        if @load.progress is not :called_off(_) {
          <div class="card stack">
            <SoloQuote tariff={@load.route.tariff} cargo={@load.billed_size}/>
          </div>
        }
        if not @load.details.pickup.is_blank() {
          <div class="card stack">
            <h2>"Pickup details"</h2>
            <p class="note">{@load.details.pickup}</p>
            <small class="muted">"Only you and the agent can see these."</small>
          </div>
        }
      </aside>
    </div>
  </main>
}

view LoadHeader(load: OwnLoad) {
  live decision = calls.deciding_on(load.details)

  <header>
    <hgroup>
      <h1>{load.details.goods}</h1>
      <p class="meta">
        <ProgressStatus progress={load.progress}/>
        <LaneLabel lane={load.route.lane}/>
        <SizeLabel cargo={load.details.cargo}/>
        <MeasuredLabel load={load}/>
        <DaysLabel days={load.details.days}/>
      </p>
    </hgroup>
    if load.progress is not :withdrawn | :shipped(_) | :needs_approval(_) | :called_off(_) {
      <a class="button" href="/loads/{load.id}/edit"><Icon name={icons.pencil}/>"Edit"</a>
      <button
        class="ghost"
        on.click={
          if await dialog.confirm(
            "Withdraw this load?",
            detail: "This cancels any acceptances, and it won't be offered to anyone again.",
            accept: "Withdraw it",
            is_destructive: true,
          ) {
            await Server.loads.withdraw(load.id, @decision.seen)
          }
        }
      >
        "Withdraw"
      </button>
    }
  </header>
}

view Outlook(load: OwnLoad, ranking: Ranking, edit depth: Int) {
  match load.progress {
    :looking | :has_offer | :offered | :agreed => <PartnerList
      load_id={load.id}
      ranking={ranking}
      depth={edit @depth}
    />
    :shipped(number) => <div class="empty">
      <p>"The agent has confirmed this load in shipment {number}."</p>
      <a class="button primary" href="/shipments/{number}">"See the shipment"</a>
    </div>
    :needs_approval(number) => <div class="empty">
      <p>
        "Shipment {number} has been weighed, and your share has gone up. It's waiting for you to approve or refuse."
      </p>
      <a class="button primary" href="/shipments/{number}">"See the new bill"</a>
    </div>
    :called_off(number) => <div class="empty">
      <p>"Shipment {number} was called off, and you owe nothing for it."</p>
      <a class="button primary" href="/loads/{load.id}/again">"Post again"</a>
      <a href="/shipments/{number}">"See the shipment"</a>
    </div>
    :route_closed => <p class="empty">
      "The agent has closed this route. Edit the load to choose another."
    </p>
    :expired => <p class="empty">
      "This load's days have passed. Give it new ones to look for a partner again."
    </p>
    :withdrawn => <p class="empty">"This load has been withdrawn."</p>
  }
}
