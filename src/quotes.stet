// A pair's terms, as the page shows them.
import ../share/calendar { Days }
import ../share/freight { Bill, Cargo, Tariff }
import ./account
import ./records { PairKey, Party, Terms }
import ./state { State }

// This is all that a seller learns of a partner's load.
pub data QuotedLoad { id: Text, goods: Text, seller: Text, cargo: Cargo }

// A decision sends this back, so that it's refused if any of these has changed since it was shown.
pub data Quote { heavy: QuotedLoad, bulky: QuotedLoad, tariff: Tariff, days: Days, bill: Bill }

pub fn Quote.key(self) -> PairKey { (@heavy.id, @bulky.id) }

pub fn quote_for(db: State, terms: Terms) -> Quote {
  Terms { heavy, bulky, tariff, days, bill, .. } = terms
  Quote { heavy: quoted(db, heavy), bulky: quoted(db, bulky), tariff, days, bill }
}

pub fn quoted(db: State, party: Party) -> QuotedLoad {
  QuotedLoad {
    id: party.load_id,
    goods: db.loads.get(party.load_id)?.goods else panic("loads are never removed"),
    seller: account.name_of(db, party.seller_id),
    cargo: party.cargo,
  }
}
