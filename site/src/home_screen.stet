// A seller's first screen, which has all their loads.
import icons { Icon }
import router
import ../../src/account
import ../../src/loads { OwnLoad, Progress }
import ./figures { dollars }
import ./lanes { LaneLabel }
import ./layout { Shell }
import ./load_parts { DaysLabel, KindBadge, MeasuredLabel, ProgressStatus, SizeLabel }

view HomeScreen() at "/" in Shell {
  live loads = await Server.loads.mine()
  live is_agent = await Server.account.is_agent()

  task send_agent_to_desk {
    run while @is_agent

    router.replace("/desk")
  }

  if not @is_agent { <MyLoads loads={@loads}/> }
}

view MyLoads(loads: List<OwnLoad>) {
  live current = loads.filter(load => not is_over(load)).sorted_by(load => not needs_answer(load))
  live earlier = loads.filter(is_over)

  <title>"My loads"</title>
  <main class="flow">
    <header>
      <hgroup>
        <h1>"My loads"</h1>
        <p>"Post what you have to ship, and see who would make it cheaper."</p>
      </hgroup>
      <a class="button primary" href="/loads/new"><Icon name={icons.plus}/>"Post a load"</a>
    </header>
    if @current.is_empty() {
      <p class="empty">"You have nothing waiting to ship. Post a load to see its partners."</p>
    }
    <ul class="tiles current">
      for load in @current { <LoadCard load={load}/> }
    </ul>
    if not @earlier.is_empty() {
      <h2>"Earlier loads"</h2>
      <ul class="tiles earlier">
        for load in @earlier { <LoadCard load={load}/> }
      </ul>
    }
  </main>
}

fn is_over(load: OwnLoad) -> Bool {
  load.progress is :shipped(_) | :called_off(_) | :expired | :withdrawn
}

fn needs_answer(load: OwnLoad) -> Bool { load.progress is :has_offer | :needs_approval(_) }

table saving_words(progress: Progress) -> Str {
  :shipped(_)                   => "Saved"
  :agreed or :needs_approval(_) => "Saving"
  else                          => "Save up to"
}

view LoadCard(load: OwnLoad) {
  live cargo = load.details.cargo

  <li class="card stack load-card" class.has-offer={needs_answer(load)}>
    <div class="title-row">
      <h3><a href="/loads/{load.id}">{load.details.goods}</a></h3>
      <KindBadge kind={load.route.tariff.kind(@cargo)}/>
    </div>
    <p class="meta">
      <LaneLabel lane={load.route.lane}/>
      <SizeLabel cargo={@cargo}/>
      <MeasuredLabel load={load}/>
      <DaysLabel days={load.details.days}/>
    </p>
    <div class="outlook">
      <div>
        <ProgressStatus progress={load.progress}/>
        if load.progress is :looking | :has_offer | :offered {
          <small class="muted">
            if load.partner_count == 0 {
              "None fits yet"
            } else {
              "{load.partner_count.with_noun("partner", "partners")} to choose from"
            }
          </small>
        }
      </div>
      if load.progress is :called_off(_) {
        <a
          class="button small"
          href="/loads/{load.id}/again"
          aria-label="Post again: {load.details.goods}"
        >
          "Post again"
        </a>
      } else {
        <div class="amounts">
          if load.saving is some(saving) {
            <strong class="success">"{saving_words(load.progress)} {dollars(saving)}"</strong>
          }
          <small class="muted">
            "{dollars(load.route.tariff.charge_alone(load.billed_size))} alone"
          </small>
        </div>
      }
    </div>
  </li>
}
