// A card for each volunteer, with what the plan asks of them.
import browser
import icons { Icon }
import widgets/toasts
import ../rules/changes { ChangeList, Outcome }
import ../rules/cron
import ../state/advice
import ../state/workspace
import ./left_out { MoveButton }
import ./prose { Prose }

pub view ChangeLists(outcomes: [Outcome]) {
  live lists = changes.by_volunteer(outcomes)

  <section class="lists">
    <header>
      <hgroup>
        <h2>"What to ask of {@lists.size.with_noun("volunteer", "volunteers")}"</h2>
        <p>
          "The changes work as a set, so agree on a time to make them all."
          if outcomes.any(it => it.has_new_source()) {
            " They assume that a copy takes as long from a new source."
          }
        </p>
      </hgroup>
      <button on.click={advice.download_lists()}>
        <Icon name={icons.download}/>"Download all"
      </button>
    </header>
    <div class="cards">
      for list in @lists { <VolunteerCard list={list}/> }
    </div>
  </section>
}

action copy_message(list: ChangeList) {
  queue if running

  if await Clipboard.write(list.message()) {
    toasts.show("Copied the changes for {list.volunteer}.", kind: :success)
  } else {
    toasts.show("This browser wouldn't copy that. Try Download all.", kind: :error)
  }
}

view VolunteerCard(list: ChangeList) {
  <article class="volunteer card">
    <header>
      <h3>{list.volunteer}</h3>
      <button
        class="small ghost"
        aria-label="Copy the changes for {list.volunteer}"
        on.click={copy_message(list)}
      >
        <Icon name={icons.clipboard}/>
        "Copy"
      </button>
    </header>
    for change in list.changes key change.now.mirror.name { <Change change={change}/> }
    for newcomer in list.newcomers {
      <p class="welcome"><Prose text={changes.welcome(newcomer)}/></p>
    }
  </article>
}

view Change(change: Outcome) {
  (was, now) = (change.was.mirror, change.now.mirror)

  <div class="change">
    <header>
      <h4>{now.name}</h4>
      if advice.stage != :applied {
        <div class="choices">
          <MoveButton move={:leave_out} name={now.name}/>
          <button
            class="small ghost"
            aria-label="Lock {now.name}"
            data-tip="Keep its present schedule, and plan around it"
            on.click={workspace.set_locked(was, true)}
          >
            <Icon name={icons.lock}/>
            "Lock"
          </button>
        </div>
      }
    </header>
    for step in change.instructions() { <p><Prose text={step}/></p> }
    if now.schedule != was.schedule {
      for line in cron.lines(now.schedule) {
        <p class="cron"><small>"cron"</small><code>{line}</code></p>
      }
    }
    if change.leeway() is some(leeway) { <p class="leeway"><Prose text={leeway}/></p> }
    <p class="muted"><Prose text={change.effect()}/></p>
  </div>
}
