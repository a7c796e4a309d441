import calls { Seen }
import server/scenarios { kill, start, wait }
import ./desk { confirming }
import ./loads { progress }
import ./main { play }
import ./partners { open_market }
import ./updates { is_off, told }

with scenarios

test "a pair that isn't confirmed by its last day is called off, even across a restart" {
  play(() => {
    m = open_market()
    quote = m.agree()
    wait(24h * 8 + 14h)  // It's now an hour before March 9 ends.
    expect progress(m.bo, m.pillows) is :agreed and m.agent.send(Server.desk.requests()).size == 1

    is_down = each(false, true)
    if is_down { kill() }
    wait(2h)
    if is_down { start([]) }
    wait(1m)

    expect progress(m.ann, m.pans) is :expired and progress(m.bo, m.pillows) is :looking
    expect m.agent.send(Server.desk.requests()).is_empty()
    expect m.agent.send(confirming(quote, 9)) fails e
      and e.message.contains("no longer both accept")
    expect m.bo.send(Server.partners.accept(m.pillows, Seen.of(quote))) fails e
      and e.message.contains("no longer available")
    for seller in [m.ann, m.bo] {
      expect told(seller)[0] == "{is_off} The last day that suited both has passed."
    }
  })
}
