// The partners that a seller can choose from for a load.
import server/backend { Now, User }
import ../share/calendar { today }
import ../share/freight { Share }
import ./access
import ./matching
import ./quotes { Quote, quote_for }
import ./state { State }

// `id` is the partner's load, and `share` is what the seller who asks would pay.
pub data Partner { key id: Text, rank: Int, quote: Quote, share: Share }

// `count` includes the partners that are too far down to be listed.
pub data Ranking { partners: List<Partner>, count: Int }

const max_listed = 20

export query ranking(user: User, db: State, now: Now, load_id: Text) -> Ranking {
  options = matching.options(db, load_id, access.own_load(db, user, load_id), today(now))
  var partners = List<Partner>()
  for i, terms in options {
    if i >= max_listed { continue }
    partners.push(Partner {
      id: terms.partner_of(load_id).load_id,
      rank: i + 1,
      quote: quote_for(db, terms),
      share: terms.share_of(load_id),
    })
  }

  Ranking { partners, count: options.size }
}
