// The bar along the bottom of the page.
import icons { Icon }
import ../plan/presets { Preset }
import ./delegations { Delegations }
import ./drafting { Tool }
import ./help
import ./icon_button { IconButton }
import ./reading
import ./session { Speed }
import ./trial_panel { TrialButtons, TrialPanel }

// "The layouts" in style.css show or hide each of these four by its class. Their order here is the
// order that Tab takes, and has no bearing on which of them show.
pub view Toolbar() {
  <footer class="bar bottom">
    <Delegations/>
    <Building/>
    if reading.is_open { <TrialPanel/> }
    <Watching/>
  </footer>
}

view Building() {
  <div class="building">
    <Tools/>
    <IconButton label="Undo" is_disabled={not drafting.can_undo} on.press={drafting.take_back()}>
      <Icon name={icons.undo_2}/>
    </IconButton>
    <IconButton label="Redo" is_disabled={not drafting.can_redo} on.press={drafting.put_back()}>
      <Icon name={icons.redo_2}/>
    </IconButton>
    <p class="hint">
      if drafting.tool == :look and reading.loop_shades is not none {
        "Click a loop or a counter for its figures. Drag to move."
      } else {
        {drafting.tool.hint}
      }
    </p>
    <Plans/>
    <TrialButtons/>
  </div>
}

view Watching() {
  <div class="watching">
    <Speeds/>
    <IconButton label="Reset the view" on.press={session.reset_view()}>
      <Icon name={icons.maximize}/>
    </IconButton>
    <IconButton label="How it works" on.press={help.open()}>
      <Icon name={icons.circle_question_mark}/>
    </IconButton>
  </div>
}

view Tools() {
  <div class="segmented tools" role="group" aria-label="Tool">
    for tool in Tool.all {
      <button
        aria-label={tool.label}
        aria-pressed={tool == drafting.tool}
        on.click={drafting.choose(tool)}
      >
        match tool {
          :look => <Icon name={icons.hand}/>
          :rail => <Icon name={icons.lasso}/>
          :transfer => <Icon name={icons.arrow_left_right}/>
          :counter => <Icon name={icons.concierge_bell}/>
          :erase => <Icon name={icons.eraser}/>
        }
        <span>{tool.label}</span>
      </button>
    }
  </div>
}

view Plans() {
  <div class="plans" role="group" aria-label="Start from a floor plan">
    for preset in Preset.all {
      <button class="ghost small" data-tip={preset.blurb} on.click={drafting.load(preset.plan())}>
        {preset.title}
      </button>
    }
  </div>
}

view Speeds() {
  <div class="segmented" role="group" aria-label="Speed">
    for speed in Speed.all {
      <button
        class="icon"
        aria-label={speed.label}
        aria-pressed={speed == session.speed}
        data-tip={speed.label}
        on.click={session.set_speed(speed)}
      >
        match speed {
          :paused => <Icon name={icons.pause}/>
          :slow => <Icon name={icons.snail}/>
          :normal => <Icon name={icons.play}/>
          :fast => <Icon name={icons.fast_forward}/>
        }
      </button>
    }
  </div>
}
