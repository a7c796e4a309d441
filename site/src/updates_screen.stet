// What has happened to a seller's loads.
import icons { Icon }
import widgets/relative_time { RelativeTime }
import ../../src/updates { ListedUpdate }
import ./layout { Shell }

view UpdatesScreen() at "/updates" in Shell {
  live recent = await Server.updates.list()
  live newest_unread = @recent.first_where(update => update.is_unread)?.id

  task mark_read {
    restart on @newest_unread

    if @newest_unread is some(id) { await Server.updates.mark_read(id) }
  }

  <title>"Updates"</title>
  <main class="flow narrow">
    <h1>"Updates"</h1>
    if @recent.is_empty() {
      <p class="empty">
        "When a partner or the agent acts on one of your loads, you'll see it here."
      </p>
    }
    <ul class="list">
      for update in @recent { <UpdateRow update={update}/> }
    </ul>
  </main>
}

view UpdateRow(update: ListedUpdate) {
  // Opening the screen reads them all, but what was new stays marked until the seller leaves.
  var was_unread = update.is_unread

  <li class="update" class.unread={@was_unread}>
    <span class="mode">
      match update.news {
        :offered => <Icon name={icons.mail}/>
        :agreed => <Icon name={icons.handshake}/>
        :confirmed => <Icon name={icons.package_check}/>
        :weighed | :needs_approval => <Icon name={icons.scale}/>
        :finalized => <Icon name={icons.receipt}/>
        :put_off => <Icon name={icons.calendar_clock}/>
        :canceled | :called_off => <Icon name={icons.circle_x}/>
      }
    </span>
    <div>
      <a href="/loads/{update.load_id}">{update.text}</a>
      <small><RelativeTime at={update.at} is_past={true}/></small>
    </div>
  </li>
}
