// Makes the quote that shows a pair's terms.
import ../share/quote { Quote, QuotedLoad }
import ./account
import ./records { Party, Route, Terms }
import ./state { State }

pub fn quote_for(db: State, terms: Terms) -> Quote {
  claim shows(result, terms, db)

  Terms { heavy, bulky, route_id, tariff, days, bill } = terms
  Route { lane, transit_days, .. } = db.routes.get(route_id) else panic("routes are never removed")
  Quote {
    heavy: quoted(db, heavy),
    bulky: quoted(db, bulky),
    route_id,
    lane,
    transit_days,
    tariff,
    days,
    bill,
  }
}

pub fn quoted(db: State, party: Party) -> QuotedLoad {
  QuotedLoad {
    id: party.load_id,
    goods: db.loads.get(party.load_id)?.goods else panic("loads are never removed"),
    seller: account.name_of(db, party.seller_id),
    cargo: party.cargo,
  }
}

// The quote has these terms, with their sellers' names and their route's time as they are now.
pub spec fn shows(quote: Quote, terms: Terms, db: State) -> Bool {
  shows_terms(quote, terms, db)
    and db.routes.row(terms.route_id)?.transit_days == quote.transit_days
    and quote.heavy.seller == (db.names.row(terms.heavy.seller_id) else "")
    and quote.bulky.seller == (db.names.row(terms.bulky.seller_id) else "")
}

// The quote has each of these terms' figures, under the right goods.
pub spec fn shows_terms(quote: Quote, terms: Terms, db: State) -> Bool {
  shows_party(quote.heavy, terms.heavy, db)
    and shows_party(quote.bulky, terms.bulky, db)
    and quote.route_id == terms.route_id
    and db.routes.row(terms.route_id)?.lane == quote.lane
    and quote.tariff == terms.tariff
    and quote.days == terms.days
    and quote.bill == terms.bill
}

spec fn shows_party(shown: QuotedLoad, party: Party, db: State) -> Bool {
  shown.id == party.load_id
    and shown.cargo == party.cargo
    and db.loads.row(party.load_id)?.goods == shown.goods
}
