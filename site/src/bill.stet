// Who is in a pair, and how its charge and shares are worked out.
import ../../share/freight { Bill, Share, Tariff }
import ../../share/quote { Quote, QuotedLoad }
import ../../src/access { Emails }
import ./figures { dollars, kilograms }
import ./load_parts { SellerLabel, SizeLabel }
import ./weight_bars { PairBars }

pub view Parties(quote: Quote, heavy_pickup: Str, bulky_pickup: Str, emails: Emails?) {
  <div class="parties">
    <Party look="heavy" load={quote.heavy} pickup={heavy_pickup} email={emails?.heavy}/>
    <Party look="bulky" load={quote.bulky} pickup={bulky_pickup} email={emails?.bulky}/>
  </div>
}

view Party(look: Literal, load: QuotedLoad, pickup: Str, email: Text?) {
  <div class="party {look}">
    <h3>{load.goods}</h3>
    <p class="meta"><SellerLabel name={load.seller}/><SizeLabel cargo={load.cargo}/></p>
    if email is some(address) { <p class="email muted">{address}</p> }
    if not pickup.is_blank() { <p class="note muted">"Pickup: {pickup}"</p> }
  </div>
}

pub view QuoteWorkings(quote: Quote) {
  <Workings tariff={quote.tariff} bill={quote.bill} heavy={quote.heavy} bulky={quote.bulky}/>
}

pub view Workings(tariff: Tariff, bill: Bill, heavy: QuotedLoad, bulky: QuotedLoad) {
  live billed = tariff.billed_weight_together(heavy.cargo, bulky.cargo)

  <div class="workings">
    <PairBars tariff={tariff} heavy={heavy.cargo} bulky={bulky.cargo}/>
    <table class="bill">
      <thead>
        <tr><th>"Load"</th><th>"Alone"</th><th>"Saves"</th><th>"Pays"</th></tr>
      </thead>
      <tbody>
        <ShareRow look="heavy" goods={heavy.goods} share={bill.heavy}/>
        <ShareRow look="bulky" goods={bulky.goods} share={bill.bulky}/>
      </tbody>
      <tfoot>
        <tr>
          <th scope="row">"Both"</th>
          <td>{dollars(bill.heavy.alone + bill.bulky.alone)}</td>
          <td>{dollars(bill.saving())}</td>
          <td>{dollars(bill.total)}</td>
        </tr>
      </tfoot>
    </table>
    <small class="muted combined">
      "Billed as one: {kilograms(@billed)} at {dollars(tariff.rate)} per kg, with 1 m³ counted as {tariff.conversion.with_commas()} kg."
    </small>
  </div>
}

view ShareRow(look: Literal, goods: Str, share: Share) {
  <tr>
    <th scope="row"><span class="swatch {look}"></span>{goods}</th>
    <td>{dollars(share.alone)}</td>
    <td class="success">{dollars(share.saving())}</td>
    <td>{dollars(share.pays)}</td>
  </tr>
}
