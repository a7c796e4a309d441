// The pieces that describe a load, wherever it's shown.
import icons { Icon }
import ../../share/calendar { Days }
import ../../share/freight { Cargo, Kind, Tariff }
import ../../src/loads { OwnLoad, Progress }
import ./figures { days_text, dollars, kilograms, size_text }
import ./weight_bars { LoadBars }

pub view KindBadge(kind: Kind) {
  match kind {
    :heavy => <span class="badge heavy"><Icon name={icons.weight}/>"Heavy"</span>
    :bulky => <span class="badge bulky"><Icon name={icons.feather}/>"Bulky"</span>
    :balanced => <span class="badge"><Icon name={icons.scale}/>"Balanced"</span>
  }
}

pub view ProgressStatus(progress: Progress) {
  match progress {
    :looking => <span class="status primary">"Looking for a partner"</span>
    :has_offer => <span class="status warning">"An offer is waiting for you"</span>
    :offered => <span class="status primary">"Waiting for a partner"</span>
    :agreed => <span class="status success">"Waiting for the agent"</span>
    :shipped(number) => <span class="status success">"In shipment {number}"</span>
    :needs_approval(_) => <span class="status warning">"A new share needs your approval"</span>
    :called_off(_) => <span class="status danger">"Called off"</span>
    :route_closed => <span class="status danger">"Route closed"</span>
    :expired => <span class="status">"Days have passed"</span>
    :withdrawn => <span class="status">"Withdrawn"</span>
  }
}

pub view SellerLabel(name: Str) {
  <span class="with-icon"><Icon name={icons.store}/>{name}</span>
}

pub view SizeLabel(cargo: Cargo) {
  <span class="with-icon"><Icon name={icons.package}/>{size_text(cargo)}</span>
}

// This is only drawn if the load was billed for another size than the one that was posted.
pub view MeasuredLabel(load: OwnLoad) {
  if load.billed_size != load.details.cargo {
    <span class="with-icon measured">
      <Icon name={icons.scale}/>"Measured at {size_text(load.billed_size)}"
    </span>
  }
}

pub view DaysLabel(days: Days) {
  <span class="with-icon"><Icon name={icons.calendar}/>{days_text(days)}</span>
}

pub view TransitLabel(days: Int) {
  <span class="with-icon">
    <Icon name={icons.clock}/>"{days.with_noun("day", "days")} in transit"
  </span>
}

// What a load costs by itself, and what sort of partner would lower that.
pub view SoloQuote(tariff: Tariff, cargo: Cargo) {
  live kind = tariff.kind(cargo)

  <div class="title-row"><h2>"Its cost alone"</h2><KindBadge kind={@kind}/></div>
  <div>
    <p class="price alone">{dollars(tariff.charge_alone(cargo))}</p>
    <small class="muted working">
      "{kilograms(tariff.billed_weight(cargo))} at {dollars(tariff.rate)} per kg"
    </small>
  </div>
  <LoadBars tariff={tariff} cargo={cargo}/>
  <p class="muted">
    match @kind {
      :heavy => "You pay for more space than you fill. A light, bulky load could use it."
      :bulky => "You pay for more weight than you ship. A small, heavy load could use it."
      :balanced => "This load uses all the weight and space that it pays for, so no partner can lower its cost."
    }
  </p>
}
