// What the page shows until an office is ready.
import ../art/clerk { Hatch }
import ../office { Address }
import ./masthead { Banner }

pub view WaitingRoom(address: Address, has_failed: Bool, on.retry) {
  <Banner/>
  <main class="paper waiting-room">
    <figure><Hatch/></figure>
    // Screen readers read out an alert that appears with its words in it, and often not a status.
    if has_failed {
      <p role="alert">"{address.title()} couldn't be opened."</p>
      <small>"Check your connection. If it keeps happening, reload the page."</small>
      <button class="primary" autofocus on.click={on.retry()}>"Try again"</button>
    } else {
      <p role="alert">"Please wait. {address.title()} is at lunch."</p>
    }
  </main>
}
