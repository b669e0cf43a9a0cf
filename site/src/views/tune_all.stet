// The panel where constants are ticked, tuned together, and the proposal applied or discarded.
import icons { Icon }

import ../rules/number
import ../rules/tuning { Run, max_rounds }
import ../state/pad
import ../state/scrub
import ../state/tune_all
import ./proposal { InTerm, Proposal, ProposalSummary }

pub view TuneAllButton() {
  fn open() {
    tune_all.open()
    Window.focus("tune-all")
  }

  <button id="open-tune-all" class="ghost small" on.click={open()}>
    <Icon name={icons.sliders_horizontal}/>"Tune all"
  </button>
}

// It gives up its place to the charts while a constant is scrubbed.
pub view TuneAll() {
  if not tune_all.is_open or scrub.current is not none { return }

  <section id="tune-all" class="dock" aria-label="Tuning all the constants" tabindex="-1">
    <header>
      <h2>"Tune all"</h2>
      <Buttons/>
    </header>
    <div class="news" role="status"><Status/></div>
    match tune_all.stage {
      :proposed(run) => <Proposal run={run}/>
      :running(run) => {
        <ProgressLine run={run}/>
        <Ticks is_locked={true}/>
      }
      else => <Ticks is_locked={false}/>
    }
  </section>
}

view Buttons() {
  fn start() {
    tune_all.start()
    Window.focus("stop-tuning")
  }

  fn close() {
    tune_all.close()
    Window.focus("open-tune-all")
  }

  match tune_all.stage {
    :running(_) => <button id="stop-tuning" class="small" on.click={tune_all.discard()}>
      "Stop"
    </button>
    :proposed(_) => {
      <button class="small primary" on.click={tune_all.apply()}>"Apply"</button>
      <button class="small" on.click={tune_all.discard()}>"Discard"</button>
    }
    else => <button class="small primary" disabled={tune_all.ticked.is_empty()} on.click={start()}>
      "Start"
    </button>
  }
  <button class="small ghost icon" aria-label="Close Tune all" on.click={close()}>
    <Icon name={icons.x}/>
  </button>
}

view Status() {
  match tune_all.stage {
    :proposed(run) => <ProposalSummary run={run}/>
    :running(_) => <p>"Tuning. The formula stays as it is for now."</p>
    :nothing_to_change => <p>"There's nothing to change."</p>
    :no_worker => <p class="loss">"The page couldn't load what it needs to tune. Start again."</p>
    :outdated => <p>
      "That run was discarded, since the formula, the data or what's held out changed."
    </p>
    :ready => {}
  }
  if pad.has_mistake {
    <p>"It can't start while the formula has a mistake."</p>
  } else if tune_all.constants.is_empty() {
    <p>"This formula has no constants to tune."</p>
  } else if tune_all.ticked.is_empty() {
    <p>"Tick a constant to start."</p>
  } else if tune_all.stage is :ready {
    <p class="muted">
      "It tunes {tune_all.ticked.size.with_noun("constant", "constants")} in turn, for up to {max_rounds} rounds."
    </p>
  }
}

view ProgressLine(run: Run) {
  (round, done, count) = (run.progress.round, run.progress.done, run.ticked.size)

  <label class="progress">
    "Round {round} of up to {max_rounds}, constant {done + 1} of {count}"
    <progress max={max_rounds * count} value={(round - 1) * count + done}></progress>
  </label>
}

view Ticks(is_locked: Bool) {
  <div class="ticks" role="group" aria-label="Constants to tune">
    for part in tune_all.constants {
      <label>
        <input
          type="checkbox"
          disabled={is_locked}
          checked={tune_all.ticked.has(part)}
          on.change={tune_all.set_tick(part, checked)}
        />
        <b>{number.plain(pad.formula.constant(part))}</b>
        " "
        <InTerm source={pad.formula} part={part}/>
      </label>
    }
  </div>
}
