// How to use the page, and what its check takes for granted.
import widgets/dialog
import widgets/shortcuts
import ../state/commands

pub view Help(on.close) {
  <dialog.Dialog class="help" aria-label="How it works" on.close={on.close()}>
    <header class="row">
      <h2>"How it works"</h2><button class="end" on.click={on.close()}>"Close"</button>
    </header>
    <div class="columns">
      <div>
        <p>
          "The white line is where the middle of the front axle goes. Drag a point, or pull the line to add one. A selected point has a yellow diamond that sets its heading."
        </p>
        <p>
          "Each selected vehicle starts out straight, and is checked at least every 10 cm. The route passes if no body touches a curb or a booth, and no steering or hitch goes past its limit. An overhang that swings over a curb counts as a collision. Between checks, a corner can swing a few centimeters further, so a pass with under 5 cm is called tight."
        </p>
        <p>
          "Tick Guide for something that's built to be close, such as a weighbridge's rail, to leave it out of the clearance. Touching a guide still fails. Under 5 cm from one is still tight, and counts in every figure."
        </p>
        <p>
          "A route that passes stops short if a vehicle would hit something on driving on from its end. The page looks only straight ahead, and only for that vehicle's own length. It's just a warning, since a route may rightly end at a barrier."
        </p>
        <p>
          "A plan can have up to eight routes, which you add under Routes. The white one is open, and the thin ones are red if they fail. The gate's verdict is the worst of them all. Trucks on different routes never hit each other."
        </p>
        <p>
          "This is slow, forward driving on flat ground. A group of axles counts as one at its middle, and steering is the angle at the middle of the front axle. Add mirrors to the width if they matter."
        </p>
      </div>
      <div>
        <shortcuts.Sheet commands={commands.all.filter(it => it.keys != "backspace")}/>
        <p class="footnote">
          "On the map, the arrows move what's selected by 10 cm, or by 1 m with Shift. Scroll or pinch to zoom. To select or add things without a pointer, use the Site tab."
        </p>
      </div>
    </div>
  </dialog.Dialog>
}
