// The ways to get disputes onto the desk.
import ../desk
import ./by_hand { DisputeForm }
import ./importing { Importing }
import ./safekeeping { Safekeeping }

pub view Adding() {
  <title>"Add disputes · Fight or Accept"</title>
  <main class="flow screen">
    <header>
      <hgroup>
        <h1>"Add disputes"</h1>
        <p>"They stay in this browser, and nothing is sent anywhere."</p>
      </hgroup>
    </header>
    if desk.has_sample {
      <p class="alert warning">
        "Adding your own clears the sample, so that its made-up outcomes can't sway your advice."
      </p>
    }
    <div class="columns ways">
      <Importing/><div class="stack"><DisputeForm/><Safekeeping/></div>
    </div>
  </main>
}
