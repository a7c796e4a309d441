// Who is in a pair, and how its charge and shares are worked out.
import ../../share/freight { Share }
import ../../src/quotes { Quote, QuotedLoad }
import ./figures { dollars, kilograms }
import ./load_parts { SellerLabel, SizeLabel }
import ./weight_bars { PairBars }

pub view Parties(quote: Quote, heavy_pickup: Str, bulky_pickup: Str) {
  <div class="parties">
    <Party look="heavy" load={quote.heavy} pickup={heavy_pickup}/>
    <Party look="bulky" load={quote.bulky} pickup={bulky_pickup}/>
  </div>
}

view Party(look: Literal, load: QuotedLoad, pickup: Str) {
  <div class="party {look}">
    <h3>{load.goods}</h3>
    <p class="meta"><SellerLabel name={load.seller}/><SizeLabel cargo={load.cargo}/></p>
    if not pickup.is_blank() { <p class="note muted">"Pickup: {pickup}"</p> }
  </div>
}

pub view Workings(quote: Quote) {
  live billed = quote.tariff.billed_weight_together(quote.heavy.cargo, quote.bulky.cargo)

  <div class="workings">
    <PairBars tariff={quote.tariff} heavy={quote.heavy.cargo} bulky={quote.bulky.cargo}/>
    <table class="bill">
      <thead>
        <tr><th>"Load"</th><th>"Alone"</th><th>"Saves"</th><th>"Pays"</th></tr>
      </thead>
      <tbody>
        <ShareRow look="heavy" goods={quote.heavy.goods} share={quote.bill.heavy}/>
        <ShareRow look="bulky" goods={quote.bulky.goods} share={quote.bill.bulky}/>
      </tbody>
      <tfoot>
        <tr>
          <th scope="row">"Both"</th>
          <td>{dollars(quote.bill.heavy.alone + quote.bill.bulky.alone)}</td>
          <td>{dollars(quote.bill.saving())}</td>
          <td>{dollars(quote.bill.total)}</td>
        </tr>
      </tfoot>
    </table>
    <small class="muted combined">
      "Billed as one: {kilograms(@billed)} at {dollars(quote.tariff.rate)} per kg, with 1 m³ counted as {quote.tariff.conversion.with_commas()} kg."
    </small>
  </div>
}

view ShareRow(look: Literal, goods: Str, share: Share) {
  <tr>
    <th scope="row"><span class="swatch {look}"></span>{goods}</th>
    <td>{dollars(share.alone)}</td>
    <td class="success">{dollars(share.saving())}</td>
    <td>{dollars(share.pays)}</td>
  </tr>
}
