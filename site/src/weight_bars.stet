// Drawings of why a load costs what it does.
import ../../share/freight { Cargo, Kilograms, Kind, Tariff }
import ./figures { kilograms }

// A load's two weights, on the same scale. The longer one is billed.
pub view LoadBars(tariff: Tariff, cargo: Cargo) {
  live billed = tariff.billed_weight(cargo)
  live weights = [("Actual weight", cargo.actual_weight()), ("Volume weight", tariff.volume_weight(cargo))]

  <dl class="bars">
    for (label, weight) in @weights key label {
      <BarRow label={label} weight={weight} is_billed={weight == @billed}>
        <Segment look={look_of(tariff.kind(cargo))} weight={weight} scale={@billed}/>
        <Segment look="unused" weight={@billed - weight} scale={@billed}/>
      </BarRow>
    }
  </dl>
}

view BarRow(label: Str, weight: Kilograms, is_billed: Bool, children: view()) {
  <div class="bar-row" class.billed={is_billed}>
    <dt>{label} if is_billed { " (billed)" }</dt>
    <dd>{kilograms(weight)}</dd>
    <dd class="bar" aria-hidden="true">children()</dd>
  </div>
}

// `scale` is the weight that fills the bar, and is never zero.
view Segment(look: Literal, weight: Kilograms, scale: Kilograms) {
  <span class={look} style.width="{weight.units * 100 / scale.units}%"></span>
}

pub table look_of(kind: Kind) -> Literal {
  :heavy    => "heavy"
  :bulky    => "bulky"
  :balanced => "balanced"
}
