// Drawings of why a load costs what it does.
import ../../share/freight { Cargo, Kilograms, Kind, Tariff }
import ./figures { kilograms }

// A load's two weights, on the same scale. The longer one is billed.
pub view LoadBars(tariff: Tariff, cargo: Cargo) {
  live billed = tariff.billed_weight(cargo)
  live weights = [
    ("Actual weight", cargo.actual_weight()),
    ("Volume weight", tariff.volume_weight(cargo)),
  ]

  <dl class="bars">
    for (label, weight) in @weights key label {
      <BarRow label={label} weight={weight} is_billed={weight == @billed}>
        <Segment look={look_of(tariff.kind(cargo))} weight={weight} scale={@billed}/>
        <Segment look="unused" weight={@billed - weight} scale={@billed}/>
      </BarRow>
    }
  </dl>
}

// Two loads' weights, stacked. The stripes after the billed bar are the weight that's saved.
pub view PairBars(tariff: Tariff, heavy: Cargo, bulky: Cargo) {
  live apart = tariff.billed_weight(heavy) + tariff.billed_weight(bulky)
  live together = tariff.billed_weight_together(heavy, bulky)
  live stacks = [
    ("Actual weight together", heavy.actual_weight(), bulky.actual_weight()),
    ("Volume weight together", tariff.volume_weight(heavy), tariff.volume_weight(bulky)),
  ]

  <dl class="bars">
    <BarRow label="Billed if shipped apart" weight={@apart} is_billed={false}>
      <Segment look="heavy" weight={tariff.billed_weight(heavy)} scale={@apart}/>
      <Segment look="bulky" weight={tariff.billed_weight(bulky)} scale={@apart}/>
    </BarRow>
    for (label, of_heavy, of_bulky) in @stacks key label {
      is_billed = of_heavy + of_bulky == @together
      <BarRow label={label} weight={of_heavy + of_bulky} is_billed={is_billed}>
        <Segment look="heavy" weight={of_heavy} scale={@apart}/>
        <Segment look="bulky" weight={of_bulky} scale={@apart}/>
        if is_billed {
          <Segment look="saved" weight={@apart - @together} scale={@apart}/>
        }
      </BarRow>
    }
  </dl>
}

view BarRow(label: Str, weight: Kilograms, is_billed: Bool, children: view()) {
  <div class="bar-row" class.billed={is_billed}>
    <dt>
      {label} if is_billed { " (billed)" }
    </dt>
    <dd>{kilograms(weight)}</dd>
    <dd class="bar" aria-hidden="true">children()</dd>
  </div>
}

// `scale` is the weight that fills the bar, and is never zero.
view Segment(look: Literal, weight: Kilograms, scale: Kilograms) {
  live percent = F64(weight.units) * 100.0 / F64(scale.units)

  <span class={look} style.width="{@percent}%"></span>
}

table look_of(kind: Kind) -> Literal {
  :heavy    => "heavy"
  :bulky    => "bulky"
  :balanced => "balanced"
}
