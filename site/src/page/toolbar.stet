// The bar along the bottom of the page.
import icons { Icon }
import ./session { Speed }

pub view Toolbar() {
  <footer class="bar bottom"><Speeds/></footer>
}

view Speeds() {
  <div class="segmented" role="group" aria-label="Speed">
    for speed in Speed.all {
      <button
        class="icon"
        aria-label={speed.label}
        aria-pressed={speed == session.speed}
        data-tip={speed.label}
        on.click={session.set_speed(speed)}
      >
        match speed {
          :paused => <Icon name={icons.pause}/>
          :slow => <Icon name={icons.snail}/>
          :normal => <Icon name={icons.play}/>
          :fast => <Icon name={icons.fast_forward}/>
        }
      </button>
    }
  </div>
}
