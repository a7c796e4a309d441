// The loads that are waiting to ship, as the agents see them.
import calls { Seen }
import fields
import server/backend { Now, Staff, Tx, User }
import ../share/calendar { Days, today }
import ../share/freight { Cargo, Kind }
import ../share/lane { Lane }
import ./access
import ./account
import ./loads
import ./news
import ./records { Load, Reason }
import ./state { State }

// A take-down sends back the whole row, since the agent may have gone by any of it.
pub data BoardRow {
  id: Text,
  goods: Text,
  seller: Text,
  lane: Lane,
  kind: Kind,
  cargo: Cargo,
  days: Days,
  is_held: Bool,
}

pub BoardRow is fields.Fields

fn row_for(db: State, id: Str, load: Load) -> BoardRow {
  route = access.route(db, load.route_id)
  BoardRow {
    id,
    goods: load.goods,
    seller: account.name_of(db, load.seller_id),
    lane: route.lane,
    kind: route.tariff.kind(load.cargo),
    cargo: load.cargo,
    days: load.days,
    is_held: db.agreement_for(id) is not none,
  }
}

export query list(user: User, db: State, now: Now) -> List<BoardRow> {
  access.waiting_loads(db, user, today(now)).map(((id, load)) => row_for(db, id, load))
}

// For a load that the agent won't carry. Only its own seller is given the reason.
export mutation take_down(
  _: Staff,
  edit db: State,
  edit tx: Tx,
  seen: Seen<BoardRow>,
  reason: Reason,
) {
  id = seen.value.id
  load = db.loads.get(id) else fail calls.not_found("There's no such load.")
  loads.require_open(load)
  seen.check_unchanged(row_for(db, id, load))
  loads.mark_withdrawn(edit db, edit tx, id)
  news.taken_down(edit db, edit tx, id, load, reason)
}
