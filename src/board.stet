// The loads that are waiting to ship, as the agents see them.
import calls { Seen }
import fields
import server/backend { Now, Staff, Tx, User }
import ../share/calendar { Days, today }
import ../share/freight { Cargo, Kind }
import ./access
import ./account
import ./loads
import ./news
import ./records { Lane, Load, Reason }
import ./state { State }

// What an agent goes by in taking a load down.
pub data PostedLoad { id: Text, goods: Text, cargo: Cargo, days: Days }

pub data BoardRow { load: PostedLoad, seller: Text, lane: Lane, kind: Kind, is_held: Bool }

pub PostedLoad is fields.Fields
pub BoardRow is fields.Fields

fn PostedLoad.new(id: Str, load: Load) -> PostedLoad {
  PostedLoad { id, goods: load.goods, cargo: load.cargo, days: load.days }
}

export query list(user: User, db: State, now: Now) -> List<BoardRow> {
  access.waiting_loads(db, user, today(now)).map(((id, load)) => {
    route = access.route(db, load.route_id)
    BoardRow {
      load: PostedLoad(id, load),
      seller: account.name_of(db, load.seller_id),
      lane: route.lane,
      kind: route.tariff.kind(load.cargo),
      is_held: db.agreement_for(id) is not none,
    }
  })
}

// For a load that the agent won't carry. Only its own seller is given the reason.
export mutation take_down(
  _: Staff,
  edit db: State,
  edit tx: Tx,
  seen: Seen<PostedLoad>,
  reason: Reason,
) {
  id = seen.value.id
  load = db.loads.get(id) else fail calls.not_found("There's no such load.")
  loads.require_open(load)
  seen.check_unchanged(PostedLoad(id, load))
  loads.mark_withdrawn(edit db, edit tx, id)
  news.taken_down(edit db, edit tx, id, load, reason)
}
