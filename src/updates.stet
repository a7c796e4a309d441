// A seller's updates, and how many they haven't read.
import server/backend { Tx, User }
import server/private_rows { Private }
import ./access
import ./records { News, Update }
import ./state { State }

pub data ListedUpdate {
  key id: Text,
  at: Moment,
  load_id: Text,
  news: News,
  text: Text,
  is_unread: Bool,
}

const max_kept = 100

pub fn add(edit db: State, edit tx: Tx, seller_id: Str, update: Update) {
  db.updates.insert((seller_id, tx.new_id()), Private(seller_id, update))
  if db.updates.count_under(seller_id) > max_kept {
    for oldest in db.updates.all().under(seller_id).limit(1).keys() { db.updates.remove(oldest) }
  }
}

fn last_read(db: State, user: User) -> Text { db.last_read.get(user.id) else "" }

// Gives the newest first.
export query list(user: User, db: State) -> List<ListedUpdate> {
  db.updates.all().under(user.id).reversed().to_list().filter_map(((key, stored)) => {
    Update { at, load_id, news, text } = try access.own_update(user, stored)
    ListedUpdate { id: key.1, at, load_id, news, text, is_unread: key.1 > last_read(db, user) }
  })
}

export query unread_count(user: User, db: State) -> Int {
  db.updates.all().under(user.id).after((user.id, last_read(db, user))).count()
}

// This takes the newest update that was shown, so one that arrives meanwhile stays unread.
export mutation mark_read(user: User, edit db: State, id: Text) {
  if db.updates.has((user.id, id)) and id > last_read(db, user) { db.last_read.put(user.id, id) }
}
