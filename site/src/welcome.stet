// What a visitor sees: the idea, an example to play with, and the form to sign in or join.
import ../../share/freight { Cargo, CubicMeters, Tariff, Tenths }
import ../../share/quote { QuotedLoad }
import ./bill { Workings }
import ./figures { dollars }
import ./layout { Logo }
import ./sign_in { SignInForm }

pub view Welcome() {
  <main class="welcome">
    <div class="pitch">
      <p class="brand"><Logo/>"Heavy Meets Bulky"</p>
      <h1>"Your pans and their pillows cost less together."</h1>
      <p class="lead">
        "Freight is billed by weight or by volume, whichever is greater. So heavy goods pay for space that they don't fill, and bulky goods for weight that they don't have. Ship as one, and split what you save."
      </p>
    </div>
    <SignInForm/>
    <Example/>
    <ol class="steps">
      <li><strong>"Post a load"</strong>"Give its weight, its volume and the days it can ship."</li>
      <li>
        <strong>"Pick a partner"</strong>"They're ranked by what you'd save, and you both accept."
      </li>
      <li><strong>"The agent confirms"</strong>"You never pay more than you would alone."</li>
    </ol>
  </main>
}

const by_air = Tariff { rate: 4.00, conversion: 167 }

type Cartons = Int where 1 <= it <= 50

view Example() {
  var pan_cartons: Cartons = 25
  var pillow_cartons: Cartons = 20
  live pans = Cargo {
    weight: Tenths(20) * @pan_cartons,
    volume: CubicMeters.units(24 * @pan_cartons),
  }

  live pillows = Cargo {
    weight: Tenths(4) * @pillow_cartons,
    volume: CubicMeters.units(150 * @pillow_cartons),
  }

  live bill = by_air.split(@pans, @pillows)

  <div class="card stack example">
    <div class="title-row">
      <h2>"Try it: two sellers, one flight"</h2>
      <strong class="price success">"{dollars(@bill.saving())} saved"</strong>
    </div>
    <div class="field-pair">
      <label>
        "{@pan_cartons.with_noun("carton", "cartons")} of pans"
        <input
          type="range"
          aria-label="Cartons of pans"
          min="1"
          max="50"
          value={edit @pan_cartons}
        />
      </label>
      <label>
        "{@pillow_cartons.with_noun("carton", "cartons")} of pillows"
        <input
          type="range"
          aria-label="Cartons of pillows"
          min="1"
          max="50"
          value={edit @pillow_cartons}
        />
      </label>
    </div>
    <Workings
      tariff={by_air}
      bill={@bill}
      heavy={example_load("Pans", @pans)}
      bulky={example_load("Pillows", @pillows)}
    />
  </div>
}

fn example_load(goods: Str, cargo: Cargo) -> QuotedLoad {
  QuotedLoad { id: goods, goods, seller: "", cargo }
}
