// One shipment's statement, which prints as it is.
import locale
import ../../share/quote { QuotedLoad }
import ../../src/account
import ../../src/shipments { Statement }
import ../../src/stages { Stage }
import ./bill { Parties, QuoteWorkings, Workings }
import ./figures { dollars }
import ./lanes { LaneLabel }
import ./layout { Shell }
import ./next_step { NextStep }
import ./sizes { Sizes }
import ./stage_parts { StageBadge }

view ShipmentScreen(number: Int) at "/shipments/{number}" in Shell {
  live shipment = await Server.shipments.one(number)
  live is_agent = await Server.account.is_agent()
  live is_unfinished = @shipment.stage is not :final | :called_off

  <title>"Shipment {number}"</title>
  <main class="flow">
    <hgroup>
      <h1>"Shipment {number}"</h1>
      <p class="meta">
        <StageBadge stage={@shipment.stage}/>
        <span>"Confirmed by {@shipment.agent}"</span>
        <LaneLabel lane={@shipment.quote.lane}/>
      </p>
    </hgroup>
    if @shipment.call_off is some(call_off) {
      <p class="alert danger note">"Called off by {call_off.by}: {call_off.reason}"</p>
    }
    <div class="with-aside summary-first">
      <div class="stack">
        <div class="card stack">
          <Parties
            quote={@shipment.quote}
            heavy_pickup={@shipment.heavy_pickup}
            bulky_pickup={@shipment.bulky_pickup}
            emails={@shipment.emails}
          />
          if @shipment.weighing is some(weighing) {
            <Sizes
              number={number}
              quote={@shipment.quote}
              measured={weighing.measured}
              may_measure={@is_agent and @is_unfinished}
            />
          } else {
            <p class="muted">"This shipment wasn't weighed, so it's billed by the posted sizes."</p>
          }
        </div>
        <Bills shipment={@shipment}/>
      </div>
      <aside class="stack">
        <Summary shipment={@shipment}/>
        if @is_unfinished and @shipment.weighing is some(weighing) {
          <NextStep number={number} shipment={@shipment} weighing={weighing} is_agent={@is_agent}/>
        }
        if not @shipment.instructions.is_blank() {
          <div class="card stack">
            <h2>"From the agent"</h2>
            <p class="note">{@shipment.instructions}</p>
          </div>
        }
      </aside>
    </div>
  </main>
}

table Standing | words: Str       | tone: Literal {
  owed         | "Owed"           | "success"
  for_now      | "Stands for now" | "primary"
  proposed     | "Not owed yet"   | "warning"
  not_owed     | "Not owed"       | "muted"
}

table new_standing(stage: Stage) -> Standing {
  :final      => :owed
  :called_off => :not_owed
  else        => :proposed
}

table confirmed_standing(stage: Stage, is_weighed: Bool) -> Standing {
  :final                | false => :owed
  :final or :called_off | _     => :not_owed
  _                     | _     => :for_now
}

view BillTitle(title: Str, standing: Standing) {
  <div class="title-row">
    <h2>{title}</h2><span class="badge {standing.tone}">{standing.words}</span>
  </div>
}

view Bills(shipment: Statement) {
  live quote = shipment.quote
  live is_weighed = shipment.weighing is not none

  if shipment.weighing is some(weighing)
      and weighing.new_bill is some(bill)
      and weighing.measured.heavy is some(heavy)
      and weighing.measured.bulky is some(bulky) {
    <div class="card stack new-bill">
      <BillTitle title="New bill, by the measured sizes" standing={new_standing(shipment.stage)}/>
      <Workings
        tariff={@quote.tariff}
        bill={bill}
        heavy={QuotedLoad { ..@quote.heavy, cargo: heavy }}
        bulky={QuotedLoad { ..@quote.bulky, cargo: bulky }}
      />
    </div>
  }
  <div class="card stack confirmed-bill">
    <BillTitle
      title="Confirmed bill, by the posted sizes"
      standing={confirmed_standing(shipment.stage, @is_weighed)}
    />
    <QuoteWorkings quote={@quote}/>
  </div>
}

table owing_words(stage: Stage) -> Str {
  :final      => "This is final, and is what's owed."
  :called_off => "Nobody owes anything."
  else        => "This is from the confirmed bill. It stands until the shipment is final, when the bill for the measured sizes takes its place."
}

view Summary(shipment: Statement) {
  <div class="card stack">
    if shipment.own_share is some(share) {
      <h2>"Your share"</h2>
      <div>
        <p class="price">{dollars(share.pays)}</p>
        if shipment.stage is not :called_off {
          <small class="success">"{dollars(share.saving())} less than shipping alone"</small>
        }
      </div>
    } else {
      <h2>"Combined charge"</h2>
      <p class="price">{dollars(shipment.charge)}</p>
    }
    <p class="owing">{owing_words(shipment.stage)}</p>
    <dl class="facts">
      if shipment.stage is :called_off {
        <div><dt>"Was to leave"</dt><dd>{locale.date(shipment.departs)}</dd></div>
      } else {
        <div><dt>"Leaves"</dt><dd>{locale.date(shipment.departs)}</dd></div>
        <div><dt>"Expected"</dt><dd>{locale.date(shipment.arrives)}</dd></div>
      }
      if shipment.put_off is some(put_off) {
        <div><dt>"First confirmed for"</dt><dd>{locale.date(put_off.first_confirmed)}</dd></div>
      }
    </dl>
    if shipment.put_off is some(put_off) {
      <p class="alert note put-off">"Put off: {put_off.reason}"</p>
    }
  </div>
}
